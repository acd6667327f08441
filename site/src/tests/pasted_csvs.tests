// What the page shows when it's given its own CSVs.
import test_tabs { BrowserTab }

import ./helpers/answer_helpers { late_warning }
import ./helpers/csv_helpers { csv_of, eu_rows, us_rows }
import ./helpers/group_helpers { from_zero, open_grouped, rows }
import ./helpers/page_helpers {
  drop_texts, ledger, open_with_one_target, paste_over, shown, warns_of,
}

with test_tabs

const eu = "server eu\n{csv_of(eu_rows)}"
const us = "server us\n{csv_of(us_rows)}"

// The accepted uploads, the percentile's range, and the verdict on 99% within 3 s.
fn answer(tab: BrowserTab) -> Text {
  (ledger(tab)[1..2] + shown(tab, ".headline mark") + shown(tab, ".targets .badge")).join(" | ")
}

test "an exact CSV is downloaded again just as it was pasted" {
  tab = open_with_one_target(eu)
  expect answer(tab) == "10,000 | between 1 s and 3 s | Met" and shown(tab, ".caveat") == []
  tab.click("Exact")
  tab.click("Download CSV")
  expect tab.downloads()[0].text() == csv_of(eu_rows)
}

test "two regions' CSVs give one answer, and each is a server that can be switched off" {
  tab = open_grouped(eu + us, "Server")
  expect answer(tab) == "10,100 | between 1 s and 3 s | Met" and shown(tab, ".caveat") == []
  expect rows(tab) == [
    "us | 100 from 1 server | over 2 s | Can't tell | Can't tell",
    "eu | 10,000 from 1 server | 1 s – 3 s | Baseline | Met",
  ]

  tab.type("Group by", "Nothing")
  tab.click("Include eu")
  expect answer(tab) == "100 | over 2 s | Can't tell"
}

test "CSVs can be opened as files, with Windows line endings and no names" {
  tab = open_with_one_target("")
  drop_texts(tab, [eu_rows, us_rows].map(it => csv_of(it).replace("\n", "\r\n")), as_csvs: true)
  expect answer(tab) == "10,100 | between 1 s and 3 s | Met" and shown(tab, ".caveat") == []
  expect shown(tab, ".sources .title b") == ["server 1", "server 2"]
}

test "a CSV's counts are separate even if they rise" {
  tab = open_with_one_target(csv_of("0,0.5,10,10,10 0.5,3000,20,20,20 3000,inf,30,30,30"))
  tab.type("Another percentile", "10")
  expect answer(tab) == "60 | 500 µs or less | Missed" and shown(tab, ".caveat") == []
  expect tab.is_visible("Nothing to check")
  expect shown(tab, ".finding .stated") == ["In milliseconds", "Separate counts"]
}

test "a damaged CSV is left out whole" {
  damaged = each(
    "0,1000,9000,9000,9000 3000,inf,0,0,0",
    "0,1000,9000,9000,9000 1000,3000,1000,1000,1000",
    "0,1000,-5,9000,9000 1000,3000,1000,1000,1000 3000,inf,0,0,0",
    "0,inf,7,7,7",
  )

  tab = open_with_one_target("server eu\n{csv_of(damaged)}{us}")
  expect answer(tab) == "100 | over 2 s | Can't tell"
  expect shown(tab, ".caveat") == ["Left out 1 part of the paste. See why"]
}

test "beside scrapes, a CSV is a late server until the window is opened to the start" {
  tab = open_with_one_target(eu + from_zero([(`instance="web-3"`, "60 80 100")]))
  expect answer(tab) == "100 | over 3 s | Missed"
  expect warns_of(tab, late_warning("eu at 14:05 (10,000 uploads)"))
  tab.type("Start of the window", "0")
  expect answer(tab) == "10,100 | between 1 s and 3 s | Met" and shown(tab, ".caveat") == []
}

fn joined_warning(servers: Str) -> Text {
  "Some CSV rows are only estimates, so they were joined into wider buckets: {servers}. "
    + "A download with the common buckets set to Exact may give a narrower answer."
}

test "a download's estimates don't settle a target that its own paste couldn't" {
  // The 12 slow uploads might all have taken 4 s, but the estimates put four of them within 2 s.
  tab = open_with_one_target("server eu\nle 1s 4s\n988 1000 1000")
  expect answer(tab) == "1,000 | between 1 s and 4 s | Can't tell"
  tab.click("Download CSV")
  download = tab.downloads()[0].text()
  expect download == csv_of("0,1000,988,988,988 1000,2000,4,0,12 2000,inf,8,0,12")

  paste_over(tab, "server eu\n{download}")
  expect answer(tab) == "1,000 | over 1 s | Can't tell" and warns_of(tab, joined_warning("eu"))
  paste_over(tab, "server eu\n{download}{us}")
  expect warns_of(tab, joined_warning("eu"))
  tab.click("Include eu")
  expect shown(tab, ".caveat") == []
}

test "a CSV that's all estimates keeps its uploads, which could have taken any time" {
  tab = open_grouped(
    "server eu\n{csv_of("0,1000,999,0,1000 1000,inf,1,0,1000")}",
    each("Nothing", "Edges"),
  )
  expect answer(tab) == "1,000 | Can't tell"
  expect shown(tab, ".headline") == ["The time that 99% of uploads beat could be anything."]
  expect warns_of(tab, joined_warning("eu"))
}

test "a download that lost its last digit is reported, and gives no verdict" {
  whole = csv_of("0,1000,9860,9860,9860 1000,2000,40,0,120 2000,inf,100,20,140")
  tab = open_with_one_target(whole)
  expect answer(tab) == "10,000 | over 1 s | Can't tell"
  paste_over(tab, whole.trim_suffix("0\n"))
  expect shown(tab, ".targets .badge") == [] and shown(tab, ".problems b") == ["Line 4:"]
}
