// What the page shows when a scrape has histograms of other things than uploads.
import test_tabs { css }

import ./page_helpers { open_with, shown }
import ./scrape_helpers { histogram, scrape_at, web_1 }

with test_tabs

fn queries(counts: Str) -> Text { histogram(web_1, counts, name: "db_query_seconds") }

fn whole_pages() -> Text {
  scrape_at("14:00", [histogram(web_1, "900 1000 1000"), queries("40000 50000 50000")])
    + scrape_at("14:05", [histogram(web_1, "960 1080 1100"), queries("44000 55000 55000")])
}

test "there's no answer until a name is ticked, even from a table" {
  tab = open_with(whole_pages() + each("", "server b\nle 1s\n14:00 1 1\n14:05 9 9"))
  expect shown(tab, ".headline, .tile, .targets li, .distribution") == []
  expect tab.is_disabled("Copy report") and tab.is_disabled("Download CSV")
  expect shown(tab, ".answer h2") == ["Which histograms are upload times?"]
  expect shown(tab, ".metrics label") == ["db_query_seconds", "upload_seconds"]
  expect tab.count(css(".metrics :checked")) == 0
}
