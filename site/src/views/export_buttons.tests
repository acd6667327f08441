import test_tabs

import ../page_helpers { open_small, open_with }

with test_tabs

test "the report has the ranges, the verdicts and the caveats" {
  tab = open_with("server a\nedges 1 5\n90 9 1\nx")
  tab.click("Remove 99% within 3\u{a0}s")
  tab.type("Another percentile", "95")
  tab.click("Copy report")
  expect tab.copied() == """
    100 uploads on a
    Window: All that was counted
    Left out 1 part of the paste.
    This rests on 1 guess about what the counts mean.

    p50: up to 1 s (most doubt: the “up to 1 s” bucket on a)
    p90: up to 1 s (most doubt: the “up to 1 s” bucket on a)
    p95: 1 s – 5 s (most doubt: the “1 s – 5 s” bucket on a)
    p99: 1 s – 5 s (most doubt: the “1 s – 5 s” bucket on a)
    p99.9: over 5 s (most doubt: the “over 5 s” bucket on a)

    90% within 2 s: Met. At least 90% were in time, even if each was as slow as its bucket allows.
    99.9% within 4 s: Missed. At most 99% were in time. It allows 0 uploads to be slower, but at least 1 was.

    """
}

test "the CSV has the common buckets" {
  tab = open_small()
  tab.click("Download CSV")
  expect tab.downloads()[0].text() == """
    above_ms,up_to_ms,uploads,at_least,at_most
    0,100,100,60,140
    100,200,44,0,119
    200,500,33,20,59
    500,1000,22,0,39
    1000,inf,1,1,1

    """
}

test "there's nothing to export without uploads" {
  tab = open_with("")
  expect tab.is_disabled("Copy report") and tab.is_disabled("Download CSV")
}
