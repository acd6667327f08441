// What the page shows when several files are opened together.
import test_tabs { BrowserTab, wait }

import ./tests/helpers/answer_helpers { late_warning }
import ./tests/helpers/csv_helpers { exact_csv }
import ./tests/helpers/page_helpers { drop_texts, open_with_one_target, outcome, paste_over, shown }
import ./tests/helpers/scrape_helpers { histogram, scrape_at }

with test_tabs

fn open_files(texts: [Text]) -> BrowserTab {
  tab = open_with_one_target("")
  drop_texts(tab, texts)
  tab
}

const named = """
  server web-1
  edges ms 1000 3000 inf
  14:00 100 20 0
  14:05 200 40 0
  14:10 300 60 0
  14:15 400 80 0
  """

const unnamed = """
  edges ms 1000 3000 inf
  14:20 9000 900 0
  14:25 9100 910 10
  14:30 9200 920 20
  14:35 9300 930 30
  """

test "a file doesn't take the server of the one before it, even after a reload or an edit" {
  set_time_limit(120s)
  tab = open_files(each<List<Text>>([named, unnamed], [unnamed, named]))
  expect outcome(tab) == "720 | Missed" and tab.is_visible("8 snapshots from 2 servers")
  expect shown(tab, ".caveat")
    == [late_warning("server 1 at 14:20 (9,900 uploads)") + " See the window"]
  before = shown(tab, ".answer")
  wait(1s)
  tab.reload()
  expect shown(tab, ".answer") == before
  paste_over(tab, "# A note\n" + tab.value("Snapshots"))
  expect shown(tab, ".answer") == before
}

test "one server's snapshots can be spread over several files" {
  tab = open_files([
    "server web-1\n" + scrape_at("14:00", [histogram("", "0 0 0")]),
    "server web-1\n" + scrape_at("14:05", [histogram("", "80 90 100")]),
  ])

  expect outcome(tab) == "100 | Missed" and tab.is_visible("2 snapshots from 1 server")
}

test "a CSV doesn't take the name of the file before it" {
  tab = open_files(["server eu\n" + exact_csv(9000, 1000, 0), exact_csv(600, 100, 300)])
  expect outcome(tab) == "11,000 | Missed" and shown(tab, ".caveat") == []
}

test "a CSV doesn't take the time of the file before it" {
  tab = open_files([
    scrape_at("14:00", [histogram(`instance="web-3"`, "0 0 0")]),
    exact_csv(600, 100, 300),
    scrape_at("14:05", [histogram(`instance="web-3"`, "90 100 100")]),
  ])

  expect outcome(tab) == "100 | Met"
  expect shown(tab, ".caveat")
    == [late_warning("server 1 at 14:05 (1,000 uploads)") + " See the window"]
}
