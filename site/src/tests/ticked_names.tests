// A scrape has histograms of other things than uploads.
import test_tabs { BrowserTab, css, open_tab, wait }

import ../rules/window { TimeWindow, tally }
import ../stages/stops { usual_stretch }
import ./helpers/answer_helpers { intake_of, uploads_ticked }
import ./helpers/page_helpers { before_first, ledger, open_with, paste_over, shown, verdict }
import ./helpers/scrape_helpers {
  histogram, queries, scrape_at, web_1, web_1_table, web_2, whole_pages,
}

test "there's no answer until a name is ticked, even from a table" with test_tabs {
  set_time_limit(120s)
  tab = open_with(whole_pages() + each("", "server b\nle 1s\n14:00 1 1\n14:05 9 9"))
  expect shown(tab, ".headline, .tile, .targets li, .distribution") == []
  expect tab.is_disabled("Copy report") and tab.is_disabled("Download CSV")
  expect shown(tab, ".answer h2") == ["Which histograms are upload times?"]
  expect shown(tab, ".metrics label") == ["db_query_seconds", "upload_seconds"]
  expect tab.count(css(".metrics :checked")) == 0
}

const balanced: List<Text> = [
  "Accepted",
  "100",
  "Before a server's first snapshot",
  "1,000",
  "Under names that aren't ticked",
  "55,000",
  "Counted in all",
  "56,100",
]

test "only the ticked name counts, through a reload and an edit" with test_tabs {
  set_time_limit(120s)
  tab = open_with(whole_pages())
  tab.click("upload_seconds")
  expect ledger(tab) == balanced and tab.is_visible("4 snapshots from 1 server")
  expect verdict(tab).starts_with("Missed: At most 80% were in time.")
  expect shown(tab, ".names") == ["Names counted as upload times: upload_seconds."]
  tab.click("Copy report")
  expect tab.copied() is some(report)
    and report.lines()[2] == "Names counted as upload times: upload_seconds."

  before = shown(tab, ".answer, .ledger")
  wait(1s)
  tab.reload()
  expect shown(tab, ".answer, .ledger") == before
  tab.type("Snapshots", "# A note\n{whole_pages()}")
  expect shown(tab, ".answer, .ledger") == before
  tab.click("upload_seconds")
  expect tab.is_visible("Which histograms are upload times?")
}

test "a new name begins unticked, and warns of no guess or restart until it's ticked"
    with test_tabs {
  set_time_limit(120s)
  tab = open_with(whole_pages())
  tab.click("upload_seconds")
  sizes = scrape_at("14:00", [histogram(web_2, "5 5 9", name: "file_bytes")])
    + scrape_at("14:05", [histogram(web_2, "1 20 20", name: "file_bytes")])
  tab.type("Snapshots", whole_pages() + sizes)
  expect not tab.is_checked("file_bytes") and shown(tab, ".caveat, .proviso, .restarts li") == []
  expect shown(tab, ".scope, .history .name") == ["web-1", "14:00 to 14:05 · 1 server"]
  tab.click("file_bytes")
  expect shown(tab, ".names") == ["Names counted as upload times: file_bytes, upload_seconds."]
  expect tab.count(css(".caveat")) == 2 and tab.count(css(".restarts li")) == 1
}

test "tables count along with the ticked names" with test_tabs {
  set_time_limit(120s)
  tab = open_with(whole_pages() + "server b\nle 1s\n14:00 1 1\n14:05 9 9")
  tab.click("upload_seconds")
  expect ledger(tab)[..2] == ["Accepted", "108"]
}

test "the answer says so if only tables are left to count" with test_tabs {
  set_time_limit(120s)
  tab = open_with(
    scrape_at("14:00", [histogram(web_1, "0 0 0"), queries("0 0 0")])
      + scrape_at("14:05", [histogram(web_1, "90 100 100"), queries("5 5 5")])
      + web_1_table.replace("web-1", "web-2")
  )

  tab.click("upload_seconds")
  tab.click("Include web-1 upload_seconds")
  expect shown(tab, ".names") == ["Only tables are counted as upload times."]
  expect ledger(tab) == [
    "Accepted", "360", before_first, "120", "On servers that are switched off", "100",
    "Under names that aren't ticked", "5", "Counted in all", "585",
  ]
}

fn parted_pages() -> Text {
  whole_pages()
    .replace(`query_seconds_bucket{instance="web-1"`, `query_seconds_bucket{instance="db"`)
}

test "a name that was passed over stays out, even once no scrape has two" with test_tabs {
  set_time_limit(120s)
  tab = open_with(whole_pages())
  tab.click("upload_seconds")
  tab.type("Snapshots", parted_pages())
  expect ledger(tab) == balanced
}

// The uploads were ticked, and then the queries moved to a server of their own.
fn open_with_names_parted() -> BrowserTab {
  tab = open_tab("/")
  paste_over(tab, whole_pages())
  tab.click("upload_seconds")
  paste_over(tab, parted_pages())
  tab
}

test "unticking the last name counts none, even once no scrape has two" with test_tabs {
  set_time_limit(120s)
  tab = open_with_names_parted()
  tab.click("upload_seconds")
  expect shown(tab, ".answer h2") == ["Which histograms are upload times?"]
}

test "ticking the last name can be taken back, even once no scrape has two" with test_tabs {
  set_time_limit(120s)
  tab = open_with_names_parted()
  tab.click("db_query_seconds")
  expect ledger(tab)[..2] == ["Accepted", "5,100"] and tab.count(css(".metrics :checked")) == 2
  tab.click("db_query_seconds")
  expect ledger(tab) == balanced
}

test "nothing is asked of names that are never in one scrape, but the answer gives them"
    with test_tabs {
  set_time_limit(120s)
  tab = open_with(whole_pages())
  tab.click("upload_seconds")
  renamed = histogram(web_2, "1 2 3", name: "upload_milliseconds")
  tab.type("Snapshots", histogram(web_1, "1 2 3") + renamed)
  expect tab.count(css(".metrics")) == 0
  expect shown(tab, ".names")
    == ["Names counted as upload times: upload_milliseconds, upload_seconds."]
}

test "on a phone, the question leads to the names" with test_tabs {
  set_time_limit(120s)
  tab = open_with(whole_pages().replace("db_query", "a_long_name".repeat(8)))
  tab.resize(360, 740)
  tab.click("Show the names")
  expect tab.is_visible("upload_seconds") and not tab.overflows_horizontally(css("html"))
}

test "an incomplete histogram is enough to ask which are upload times" {
  expect intake_of(histogram(web_1, "1 2") + queries("1 2 3")).selection.is_waiting()
}

test "one unplaced histogram is enough to ask about several names, but not about one" {
  unplaced = histogram(each("", `status="200"`), each("1 2 3", "1 2"))
  expect intake_of(unplaced + queries("1 2 3")).selection.is_waiting()
  expect not intake_of(unplaced + histogram(web_1, "1 2 3")).selection.is_asked
}

test "a scrape that has only unticked names still shows that the uploads stood at zero" {
  text = scrape_at("0:00", [queries("1 2 3")])
    + scrape_at("0:05", [queries("1 2 3"), histogram(web_1, "4 5 6")])
  intake = intake_of(text, ticks: uploads_ticked)
  window = usual_stretch(intake.sources).window()
  expect window == TimeWindow { from: 0, to: 300 }
    and tally(intake.series(), window, :accepted) == 6
}

test "a server that has only unticked names is listed after the others" {
  text = histogram(`instance="db"`, "1 2 3", name: "db_query_seconds")
    + histogram(web_1, "1 2 3")
    + queries("1 2 3")
  intake = intake_of(text, ticks: uploads_ticked)
  expect intake.servers == ["web-1", "db"] and intake.sources.map(it => it.server) == [0]
}
