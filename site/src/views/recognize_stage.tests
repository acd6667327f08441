import test_tabs { css }

import ../tests/helpers/group_helpers { open_grouped, with_canary }
import ../tests/helpers/page_helpers { open_with, paste_over, shown }

with test_tabs

const vague = "server a\nedges 1 5\n0:00 1 2 3\n0:01 11 22 33"

test "guesses are flagged beside the answer until each is confirmed" {
  tab = open_with(vague)
  expect shown(tab, ".caveat") == ["This rests on 3 guesses about what the counts mean. Check"]
  for finding in ["Unit", "Rows"] { tab.click("Confirm: {finding} of a") }
  expect tab.is_visible("1 guess to check")
  tab.click("Confirm: Counting of a")
  expect shown(tab, ".caveat") == [] and tab.is_visible("Nothing to check")
}

test "each choice changes the answer, and can be reset" {
  tab = open_with(vague)
  expect tab.has_text(css(".basis"), "the 30 uploads")
  tab.type("Rows of a", "Separate counts")
  expect tab.has_text(css(".basis"), "the 60 uploads")
  tab.type("Counting of a", "Per interval")
  expect tab.has_text(css(".basis"), "the 66 uploads")
  tab.type("Unit of a", "In milliseconds")
  expect shown(tab, ".headline mark") == ["over 5 ms"]
  tab.click("Reset: Unit of a")
  expect shown(tab, ".headline mark") == ["over 5 s"]
}

test "a server that's switched off is left out of the answer" {
  tab = open_with("server a\nle 1s\n5 5\nserver b\nedges 9\n7 0")
  tab.click("Include b")
  expect shown(tab, ".headline mark") == ["1 s or less"] and shown(tab, ".lane") == ["a"]
  expect shown(tab, ".caveat") == []
}

test "lines that were left out are flagged beside the answer, which leads to them" {
  tab = open_with("le 1s\n0:00 5 5\n0:01 x")
  tab.resize(390, 800)
  expect shown(tab, ".caveat") == ["Left out 1 part of the paste. See why"]
  tab.click("See why")
  expect shown(tab, ".problems li") == ["Line 3: “x” isn't a whole number."]
}

test "cards are folded under their groups, and a group with a guess is left open" {
  tab = open_grouped(with_canary() + "server a\nle s 1 3\n14:00 0 0 0\n14:05 5 5 5\n", "version")
  expect shown(tab, ".folds summary")
    == ["1.8 2 histograms", "1.9 1 histogram", "no version 1 histogram 1 guess"]
  expect shown(tab, "details[open] .title b") == ["a"]
  tab.click("Confirm: Counting of a")
  tab.click(css("summary", showing: "1.8"))
  tab.click("Include web-2 1.8")
  expect shown(tab, "details[open] .title b") == ["web-1 1.8", "web-2 1.8", "a"]
}

test "a folded group opens when an edit gives it a guess" {
  text = with_canary() + "server a\nle s 1 3\n14:00 0 0 0\n"
  tab = open_grouped(text, "version")
  expect shown(tab, "details[open] .title b") == []
  paste_over(tab, text + "14:05 5 5 5\n")
  expect shown(tab, "details[open] .title b") == ["a"]
}

test "a card stays in view when another unit moves it to other edges" {
  tab = open_grouped("server a\nle 1 3\n5 5 5\nserver b\nle ms 1 3\n5 5 5", "Edges")
  expect shown(tab, "details[open] .title b") == ["a"]
  tab.type("Unit of a", "In milliseconds")
  expect shown(tab, ".folds summary") == ["1 ms, 3 ms 2 histograms"]
  expect shown(tab, "details[open] .title b") == ["a", "b"]
}
