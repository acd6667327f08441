import test_tabs { BrowserTab }

import ../tests/helpers/group_helpers {
  open_grouped, thirteen_servers, with_canary, without_canary,
}
import ../tests/helpers/page_helpers { open_small, open_with, paste_over }

with test_tabs

test "the report has the ranges, the verdicts and the caveats" {
  tab = open_with("server a\nedges 1 5\n90 9 1\nx")
  tab.click("Remove 99% within 3\u{a0}s")
  tab.type("Another percentile", "95")
  tab.click("Copy report")
  expect tab.copied() == """
    100 uploads on a
    Window: All that was counted
    Left out 1 part of the paste.
    This rests on 1 guess about what the counts mean.

    p50: up to 1 s (most doubt: the “up to 1 s” bucket on a)
    p90: up to 1 s (most doubt: the “up to 1 s” bucket on a)
    p95: 1 s – 5 s (most doubt: the “1 s – 5 s” bucket on a)
    p99: 1 s – 5 s (most doubt: the “1 s – 5 s” bucket on a)
    p99.9: over 5 s (most doubt: the “over 5 s” bucket on a)

    90% within 2 s: Met. At least 90% were in time, even if each was as slow as its bucket allows.
    99.9% within 4 s: Missed. At most 99% were in time. It allows 0 uploads to be slower, but at least 1 was.

    """
}

test "the CSV has the common buckets" {
  tab = open_small()
  tab.click("Download CSV")
  expect tab.downloads()[0].text() == """
    above_ms,up_to_ms,uploads,at_least,at_most
    0,100,100,60,140
    100,200,44,0,119
    200,500,33,20,59
    500,1000,22,0,39
    1000,inf,1,1,1

    """
}

test "there's nothing to export without uploads" {
  tab = open_with("")
  expect tab.is_disabled("Copy report") and tab.is_disabled("Download CSV")
}

fn report_lines(tab: BrowserTab) -> List<Text> {
  tab.click("Copy report")
  (tab.copied() else "").lines().map(line => Text(line))
}

test "a grouped report has the grouping, the baseline, every row and the groups that miss a target" {
  tab = open_grouped(with_canary(), "version")
  tab.click("Copy report")
  expect tab.copied() == """
    15,100 uploads on web-1 1.8, web-2 1.8, web-3 1.9
    Window: 14:00 to 14:05
    Grouped by: version

    p50: up to 1 s (most doubt: the “up to 1 s” bucket in the group “1.8”)
    p90: 1 s – 3 s (most doubt: the “1 s – 3 s” bucket in the group “1.8”)
    p99: 1 s – 3 s (most doubt: the “1 s – 3 s” bucket in the group “1.8”)
    p99.9: over 3 s (most doubt: the “over 3 s” bucket in the group “1.9”)

    99% within 3 s: Met. At least 99.86% were in time, even if each was as slow as its bucket allows. But “1.9” misses it.

    Each group at p99, slowest first
    Baseline: 1.8
    1.9: 100 uploads from 1 server, over 3 s, Slower. 99% within 3 s: Missed.
    1.8: 15,000 uploads from 2 servers, 1 s – 3 s, Baseline. 99% within 3 s: Met.

    """
}

test "the report has the rows that the page hasn't been asked for, and says which rest on a guess" {
  text = thirteen_servers() + "server a\nle s 1 3\n14:00 0 0 0\n14:05 5 5 5\n"
  lines = report_lines(open_grouped(text, "Server"))
  expect lines.count(it => it.contains(" from 1 server, ")) == 14
  expect lines.last_items(2) == [
    "big: 100,000 uploads from 1 server, 1 s – 3 s, Baseline. 99% within 3 s: Met.",
    "a: 5 uploads from 1 server, 1 s or less, Faster. 99% within 3 s: Met, if the guesses are right.",
  ]
}

test "the report is for the group that's shown, even once it has no uploads" {
  tab = open_grouped(with_canary(), "version")
  tab.click("Show alone: 1.8")
  tab.click("Use as baseline: 1.9")
  lines = report_lines(tab)
  expect lines[..4] == [
    "15,000 uploads on web-1 1.8, web-2 1.8",
    "Window: 14:00 to 14:05",
    "Grouped by: version",
    "Showing only: 1.8",
  ]

  expect lines.has("Baseline: 1.9") and not lines.any(it => it.contains("misses it"))
  tab.click("Show alone: 1.9")
  paste_over(tab, without_canary())
  expect report_lines(tab).filter(it => not it.is_empty()) == [
    "No uploads",
    "Window: 14:00 to 14:05",
    "Grouped by: version",
    "Showing only: 1.9",
    "99% within 3 s: No uploads. There's nothing to judge it by.",
    "Each group at p99, slowest first",
    "Baseline: 1.9",
    "1.8: 15,000 uploads from 2 servers, 1 s – 3 s. 99% within 3 s: Met.",
    "1.9: no uploads.",
  ]
}
