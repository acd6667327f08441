// A /metrics page doesn't say which server it's from.
import test_tabs { css }

import ../caveats { caveats }
import ../reading/paste { read_paste }
import ../stages/cards { AllChoices }
import ../stages/intake { take_in }
import ../stages/stops { usual_stretch }
import ./helpers/page_helpers { ledger, open_with, shown, verdict }
import ./helpers/scrape_helpers { histogram, scrape_at, statuses, web_1, web_2 }

fn whole_page(time: Str, uploads: Str, queries: Str) -> Text {
  scrape_at(time, [
    histogram(`status="200"`, uploads),
    histogram(`query="select"`, queries, name: "db_query_seconds"),
  ])
}

test "several names are asked about, though no two have the same labels" with test_tabs {
  set_time_limit(120s)
  tab = open_with(
    whole_page("14:00", "900 1000 1000", "40000 50000 50000")
      + whole_page("14:05", "960 1080 1100", "44000 55000 55000")
  )

  expect shown(tab, ".answer h2") == ["Which histograms are upload times?"]
  expect shown(tab, ".headline, .tile, .targets li, .distribution") == []
  tab.click("upload_seconds")
  expect ledger(tab)[..2] == ["Accepted", "100"] and shown(tab, ".caveat") == []
  expect verdict(tab).starts_with("Missed: At most 80% were in time.")
}

fn crash() -> Text {
  scrape_at("14:00", statuses("", "9000 10000 10000", "0 0 20"))
    + scrape_at("14:05", statuses("", "90 100 100", "0 0 20"))
}

const warning =
  "Some histograms have no “instance” label, so each set of labels was taken for a server. "
    + "If they're one server's, a “server” line above them will let restarts and new labels be seen."

test "sets of labels that are taken for servers are warned of, while two are counted"
    with test_tabs {
  set_time_limit(120s)
  tab = open_with(crash())
  expect tab.count(css(".metrics")) == 0 and shown(tab, ".scope") == ["14:00 to 14:05 · 2 servers"]
  expect ledger(tab)[..2] == ["Accepted", "100"] and verdict(tab).starts_with("Met:")
  expect shown(tab, ".caveat") == ["{warning} See the paste"]
  tab.click("Copy report")
  expect tab.copied() is some(report) and report.lines().count(line => line == warning) == 1
  tab.click("Include 504")
  expect shown(tab, ".caveat") == []
}

test "a server line lets their restart be seen" with test_tabs {
  set_time_limit(120s)
  tab = open_with("server web-1\n" + crash())
  expect ledger(tab)
    == ["Accepted", "120", "Before a server's first snapshot", "10,020", "Counted in all", "10,140"]
  expect shown(tab, ".restarts b") == ["web-1 200", "web-1 504"] and shown(tab, ".caveat") == []
  expect verdict(tab).starts_with("Missed: At most 83.34% were in time.")
}

// Only the names of uploads are ticked.
fn warns_of_unplaced(text: Str) -> Bool {
  paste = read_paste(text)
  intake =
    take_in(paste, AllChoices {}, Map.of(paste.metrics, name => (name, name.starts_with("upload"))))
  caveats(intake, usual_stretch(intake.sources)).any(it => it.concern == :unplaced)
}

test "only the servers with unplaced histograms of ticked names count toward the two" {
  one = histogram(`status="200"`, "1 2 3")
  expect warns_of_unplaced(
    one + histogram(each("", `status="504"`, `instance="",job="a"`), "1 2 3")
  )
  expect not warns_of_unplaced(
    one + each(
      histogram(`status="200"`, "1 2 3", name: "upload_milliseconds"),
      histogram(`query="select"`, "1 2 3", name: "db_query_seconds"),
      histogram(web_1, "1 2 3") + histogram(web_2, "1 2 3"),
      "server web-1\n" + histogram(`status="504"`, "1 2 3"),
      "le 1s\n1 2\nle 2s\n1 2\n",
    )
  )
}

test "a server line that has a table of its own doesn't place the scrapes under it" {
  table = "server a\nle 1s\n0:00 9 9\n0:09 9 9 restart\n"
  expect warns_of_unplaced(table + statuses("", "1 2 3", "0 0 20").join(""))
}
