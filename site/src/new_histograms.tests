// What the page shows when a server's histogram is renamed, or gains a label.
import test_tabs { css }

import ./tests/helpers/page_helpers { ledger, open_with, shown, verdict }
import ./tests/helpers/scrape_helpers { histogram, scrape_at, web_1 }

with test_tabs

const before_first = "Before a server's first snapshot"

test "an upgrade that renames or relabels the histogram loses no uploads" {
  set_time_limit(120s)
  (old_name, old_labels, new_labels, listed) = each(
    ("upload_milliseconds", "", "", "web-1 upload_seconds"),
    ("upload_seconds", `,version="1"`, `,version="2"`, "web-1 2"),
  )

  tab = open_with(
    scrape_at("14:00", [histogram(web_1 + old_labels, "900 1000 1000", name: old_name)])
      + scrape_at("14:05", [histogram(web_1 + old_labels, "990 1100 1100", name: old_name)])
      + scrape_at("14:10", [histogram(web_1 + new_labels, "100 150 200")])
      + scrape_at("14:15", [histogram(web_1 + new_labels, "190 250 300")])
  )

  expect shown(tab, ".scope") == ["14:00 to 14:15 · 1 server"] and shown(tab, ".caveat") == []
  expect tab.is_visible("4 snapshots from 1 server")
  expect ledger(tab) == ["Accepted", "400", before_first, "1,000", "Counted in all", "1,400"]
  expect shown(tab, ".restarts li")
    == ["{listed} appeared between 14:05 and 14:10, and had counted 200 uploads."]
  expect verdict(tab).starts_with("Missed: At most 87.5% were in time.")
}

// Twenty uploads time out between the first two scrapes. `server` is the labels that name it.
fn timeouts(server: Str = `instance="web-1",`) -> List<Text> {
  (ok, timed_out) = (server + `status="200"`, server + `status="504"`)
  [
    scrape_at("14:00", [histogram(ok, "9000 10000 10000")]),
    scrape_at("14:05", [histogram(ok, "9090 10100 10100"), histogram(timed_out, "0 0 20")]),
    scrape_at("14:10", [histogram(ok, "9180 10200 10200"), histogram(timed_out, "0 0 20")]),
  ]
}

test "timeouts under a new label are a step that the window takes or leaves" {
  set_time_limit(120s)
  tab = open_with(each(timeouts().join(""), "server web-1\n" + timeouts(server: "").join("")))
  expect shown(tab, ".scope") == ["14:00 to 14:10 · 1 server"]
  expect ledger(tab) == ["Accepted", "220", before_first, "10,000", "Counted in all", "10,220"]
  expect verdict(tab).starts_with("Missed: At most 90.91% were in time.")
  tab.type("Start of the window", "2")
  expect ledger(tab)[..6]
    == ["Accepted", "100", before_first, "10,000", "Outside the window", "120"]
  expect verdict(tab).starts_with("Met:")
}

test "each of a server's histograms can be switched off by itself" {
  set_time_limit(120s)
  tab = open_with(timeouts().join(""))
  tab.click("Include web-1 504")
  expect ledger(tab)[..2] == ["Accepted", "200"] and verdict(tab).starts_with("Met:")
  expect shown(tab, ".scope") == ["14:00 to 14:10 · 1 server"]
}

test "a histogram that's only in the last scrape doesn't let old uploads in" {
  set_time_limit(120s)
  tab = open_with(timeouts()[..2].join(""))
  expect shown(tab, ".scope") == ["14:00 to 14:05 · 1 server"]
  expect ledger(tab)[..2] == ["Accepted", "120"] and verdict(tab).starts_with("Missed:")
}

test "a histogram whose earlier lines were left out didn't stand at zero" {
  set_time_limit(120s)
  scrapes = timeouts()
  tab = open_with(scrapes[0] + histogram(web_1 + `,status="504"`, "0 0") + scrapes[1])
  expect shown(tab, ".caveat") == ["Left out 1 part of the paste. See why"]
  expect ledger(tab) == ["Accepted", "100", before_first, "10,020", "Counted in all", "10,120"]
  expect tab.count(css(".restarts li")) == 0
}

test "a server has one lane on the timeline, in which its histograms add up" {
  set_time_limit(120s)
  tab = open_with(timeouts().join(""))
  expect shown(tab, ".history .name") == ["web-1"]
  expect tab.attribute(css(".history .restart"), "data-tip") == "New histogram"
  expect tab.attribute(css(".history .accepted"), "d")
    == "M33.63 100V0H66.37V100ZM66.97 100V17H99.70V100Z"
  tab.click("Include web-1 504")
  expect tab.attribute(css(".history .accepted"), "d")
    == "M33.63 100V17H66.37V100ZM66.97 100V17H99.70V100Z"
  expect tab.attribute(css(".history .left-out"), "d")
    == "M0.30 100V85H33.03V100ZM33.63 17V0H66.37V17Z"
}
