// A server's histogram appears, or goes missing and comes back.
import test_tabs { css }

import ../rules/bucket { Count }
import ../rules/counters { Seconds }
import ./helpers/answer_helpers { intake_of }
import ./helpers/page_helpers { before_first, ledger, open_with, shown, verdict }
import ./helpers/scrape_helpers { histogram, ok, scrape_at, statuses, timed_out, web_1 }

test "an upgrade that renames or relabels the histogram loses no uploads" with test_tabs {
  set_time_limit(120s)
  (old_name, old_labels, new_labels, listed) = each(
    ("upload_milliseconds", "", "", "web-1 upload_seconds"),
    ("upload_seconds", `,version="1"`, `,version="2"`, "web-1 2"),
  )

  tab = open_with(
    scrape_at("14:00", [histogram(web_1 + old_labels, "900 1000 1000", name: old_name)])
      + scrape_at("14:05", [histogram(web_1 + old_labels, "990 1100 1100", name: old_name)])
      + scrape_at("14:10", [histogram(web_1 + new_labels, "100 150 200")])
      + scrape_at("14:15", [histogram(web_1 + new_labels, "190 250 300")])
  )

  expect shown(tab, ".scope") == ["14:00 to 14:15 · 1 server"] and shown(tab, ".caveat") == []
  expect tab.is_visible("4 snapshots from 1 server")
  expect ledger(tab) == ["Accepted", "400", before_first, "1,000", "Counted in all", "1,400"]
  expect shown(tab, ".restarts li")
    == ["{listed} appeared between 14:05 and 14:10, and had counted 200 uploads."]
  expect verdict(tab).starts_with("Missed: At most 87.5% were in time.")
}

// Twenty uploads time out between the first two scrapes. `server` is the labels that name it.
fn timeouts(server: Str = `instance="web-1",`) -> List<Text> {
  (good, slow) = (server + `status="200"`, server + `status="504"`)
  [
    scrape_at("14:00", [histogram(good, "9000 10000 10000")]),
    scrape_at("14:05", [histogram(good, "9090 10100 10100"), histogram(slow, "0 0 20")]),
    scrape_at("14:10", [histogram(good, "9180 10200 10200"), histogram(slow, "0 0 20")]),
  ]
}

test "timeouts under a new label are a step that the window takes or leaves" with test_tabs {
  set_time_limit(120s)
  tab = open_with(each(timeouts().join(""), "server web-1\n" + timeouts(server: "").join("")))
  expect shown(tab, ".scope") == ["14:00 to 14:10 · 1 server"]
  expect ledger(tab) == ["Accepted", "220", before_first, "10,000", "Counted in all", "10,220"]
  expect verdict(tab).starts_with("Missed: At most 90.91% were in time.")
  tab.type("Start of the window", "2")
  expect ledger(tab)[..6]
    == ["Accepted", "100", before_first, "10,000", "Outside the window", "120"]
  expect verdict(tab).starts_with("Met:")
}

test "each of a server's histograms can be switched off by itself" with test_tabs {
  set_time_limit(120s)
  tab = open_with(timeouts().join(""))
  tab.click("Include web-1 504")
  expect ledger(tab)[..2] == ["Accepted", "200"] and verdict(tab).starts_with("Met:")
  expect shown(tab, ".scope") == ["14:00 to 14:10 · 1 server"]
}

test "a histogram that's only in the last scrape doesn't let old uploads in" with test_tabs {
  set_time_limit(120s)
  tab = open_with(timeouts()[..2].join(""))
  expect shown(tab, ".scope") == ["14:00 to 14:05 · 1 server"]
  expect ledger(tab)[..2] == ["Accepted", "120"] and verdict(tab).starts_with("Missed:")
}

test "a histogram whose earlier lines were left out didn't stand at zero" with test_tabs {
  set_time_limit(120s)
  scrapes = timeouts()
  tab = open_with(scrapes[0] + histogram(web_1 + `,status="504"`, "0 0") + scrapes[1])
  expect shown(tab, ".caveat") == ["Left out 1 part of the paste. See why"]
  expect ledger(tab) == ["Accepted", "100", before_first, "10,020", "Counted in all", "10,120"]
  expect tab.count(css(".restarts li")) == 0
}

test "a server has one lane on the timeline, in which its histograms add up" with test_tabs {
  set_time_limit(120s)
  tab = open_with(timeouts().join(""))
  expect shown(tab, ".history .name") == ["web-1"]
  expect tab.attribute(css(".history .restart"), "data-tip") == "New histogram"
  expect tab.attribute(css(".history .accepted"), "d")
    == "M33.63 100V0H66.37V100ZM66.97 100V17H99.70V100Z"
  tab.click("Include web-1 504")
  expect tab.attribute(css(".history .accepted"), "d")
    == "M33.63 100V17H66.37V100ZM66.97 100V17H99.70V100Z"
  expect tab.attribute(css(".history .left-out"), "d")
    == "M0.30 100V85H33.03V100ZM33.63 17V0H66.37V17Z"
}

// Twenty timeouts by 0:05, which the scrape at 0:10 lacks, and twenty at 0:15.
fn timeouts_around(middle: [Text]) -> List<(Seconds?, Count)> {
  text = scrape_at("0:05", [histogram(ok, "90 90 90"), histogram(timed_out, "0 0 20")])
    + scrape_at("0:10", middle)
    + scrape_at("0:15", [histogram(ok, "95 95 95"), histogram(timed_out, "0 0 20")])

  intake_of(text).sources[1].series.steps[1..].map(step => (step.from, step.total()))
}

test "a histogram that a restart wiped counts from zero when it comes back" {
  expect timeouts_around([histogram(web_1 + `,status="200"`, "5 5 5")]) == [(600, 20)]
}

test "a histogram that's only missing from a scrape isn't counted twice" {
  expect timeouts_around([histogram(ok, each("92 92 92", "92 92 9"))]) == [(300, 0)]
}

test "a step runs across lines that were left out, and counts from zero only after a restart" {
  (busy, timeouts) = each(("92 92 92", 0), ("5 5 5", 20))
  expect timeouts_around(statuses(web_1, busy, "0 0")) == [(300, timeouts)]
}

test "timeouts that come back with new edges count from zero, across the gap if no total fell" {
  (busy, from) = each(("92 92 92", 300), ("5 5 5", 600))
  upgraded = scrape_at("0:10", [histogram(ok, busy)])
    + scrape_at("0:15", statuses(web_1, "95 95 95", "0 0 20"))
  text = scrape_at("0:05", [histogram(ok, "90 90 90"), histogram(timed_out, "0 0 20")])
    + upgraded.replace(`le="3"`, `le="5"`)

  expect intake_of(text).sources[3].series.steps.map(step => (step.from, step.total()))
    == [(from, 20)]
}
