// README.md's samples are pasted just as it shows them.
import test_tabs { open_tab }

import ./helpers/page_helpers { ledger, paste_over, shown }
import ./helpers/reading_helpers { counts_read, problem_lines }

const readme: Str = embed "../../../README.md"

// The indented lines from a heading to the next.
fn sample_under(heading: Str) -> Text {
  section = (readme.cut_text("# {heading}\n").1 else panic("it's a heading")).cut_text("\n#").0
  section.lines().filter(line => line.starts_with("    ")).join("\n")
}

test "the first example combines both servers, and gives the answer that's shown" with test_tabs {
  set_time_limit(120s)
  tab = open_tab("/")
  paste_over(tab, sample_under("Getting an answer"))
  headline = "The time that 99% of uploads beat is between 2 s and 5 s."
  expect shown(tab, ".headline") == [headline] and readme.contains(headline)
  expect shown(tab, ".scope") == ["14:00 to 14:15 · 2 servers"] and shown(tab, ".caveat") == []
  expect ledger(tab)[..2] == ["Accepted", "1,000"]
  expect shown(tab, ".targets .badge")[..2] == ["Met", "Can't tell"]
  reasons = shown(tab, ".targets .reason")
  expect reasons[0].starts_with("At least 93% ") and reasons[1].starts_with("From 98.6% to 99.6% ")
  tab.click("Include web-2")
  expect ledger(tab)[..2] == ["Accepted", "900"]
}

test "the samples of a table and a CSV are read in full" {
  (table, csv) = (sample_under("Tables"), sample_under("The page's own CSV"))
  expect counts_read(table) == ["eu 1: 40 65 74 75", "eu 1: 5 8 9 9"] and problem_lines(table) == []
  expect counts_read(csv) == ["eu: 9000 1000 0"] and problem_lines(csv) == []
}
