// A terminal's text is pasted, with its shell's prompts.
import test_tabs

import ../reading/paste { read_paste }
import ../stages/intake { Intake }
import ./helpers/answer_helpers { intake_of }
import ./helpers/block_helpers { Block, Blocks }
import ./helpers/csv_helpers { csv_of, eu_rows, us_rows }
import ./helpers/page_helpers { ledger, open_with, shown, verdict }
import ./helpers/reading_helpers { counts_read, problem_lines }
import ./helpers/scrape_helpers { histogram, scrape_at }
import ./simulated/fleet_helpers { Fleet, paste_of, scrapes_of }

const prompt = "ann@box:~$ curl -s web-1:9100/metrics\n"

// Three scrapes under one server line, each after a prompt. `second` is in place of the second.
fn session(second: Str) -> Text {
  "server web-1\n"
    + scrape_at("14:00", [prompt, histogram("", "9000 10000 10000")])
    + scrape_at("14:05", [second, histogram("", "9090 10100 10100")])
    + scrape_at("14:10", [prompt, histogram("", "9150 10180 10200")])
}

test "the scrapes after a shell's prompt are read, under the server line in force" {
  text = session(each(prompt, "$ curl localhost/metrics\n", "[ann@box ~]$\n", "box ~ $ ./scrape\n"))
  expect problem_lines(text) == [3, 8, 13]
  expect counts_read(text)
    == ["web-1: 9000 10000 10000", "web-1: 9090 10100 10100", "web-1: 9150 10180 10200"]
}

test "any other stray line leaves out all that follows, even after a later prompt" {
  text = session(each("sever web-2\n", "sever $web\n", "sever web-2 # costs 5$\n"))
  expect problem_lines(text) == [3, 8, 13] and counts_read(text) == ["web-1: 9000 10000 10000"]
}

test "a table after a prompt is left out as far as the next server line, and the scrapes aren't" {
  text =
    session(prompt + each("le 1s\n", "") + "14:01 1 2\n") + "server b\n{prompt}le 1s\n14:00 3 4"
  expect counts_read(text)[1..] == ["web-1: 9090 10100 10100", "web-1: 9150 10180 10200", "b: 3 4"]
}

test "a bucket's line after a prompt is a lost line, but its name in a command isn't" {
  (command, gaps) = each((`upload_seconds_bucket{le="1"} 5`, 1), ("grep upload_seconds_bucket", 0))
  expect read_paste(session("$ {command}\n")).gaps["web-1"].size == gaps
}

test "a prompt leaves out a CSV just where it would a table" {
  text = "server eu\n$ cat eu.csv\n{csv_of(eu_rows)}$ cat us.csv\n{csv_of(us_rows)}"
  expect counts_read(text) == ["eu: 9000 1000 0"] and problem_lines(text) == [2, 7]
}

test "scrapes that each follow a prompt are one server's, and the prompts are reported"
    with test_tabs {
  set_time_limit(120s)
  tab = open_with(session(prompt))
  expect shown(tab, ".history .name") == ["web-1"]
  expect ledger(tab)[..2] == ["Accepted", "200"] and verdict(tab).starts_with("Missed:")
  expect shown(tab, ".caveat") == ["Left out 3 parts of the paste. See why"]
  expect shown(tab, ".problems li")[1]
    == "Line 8: This is taken for a shell's prompt. Scrapes under it are read, but tables are left out as far as the next “server” line."
}

test "after a prompt, a table is left out and a scrape is read as if there were none" (
  above: Block,
  below: Blocks,
) {
  // The blocks below have a prompt in place of a heading.
  if above.form == :labeled_page or not above.has_heading() { return }
  var prompted = above.write(0), plain = above.write(0)
  for i, block in below {
    body = Block { ..block, flaw: none }.write(i + 1).cut('\n').1 else ""
    prompted.add("$ curl web-{block.server}/metrics\n{body}")
    plain.add(if block.form == :table { "\n\n\n" } else { "\n{body}" })
  }

  expect read_paste(prompted).snapshots == read_paste(plain).snapshots
  expect read_paste(prompted).problems.size == read_paste(plain).problems.size + below.size
}

const prompts: List<Text> = [
  "$ curl localhost/metrics",
  "ann@box:~$",
  "(venv) [ann@box tmp]$ cat metrics.txt # again",
  "ann@box:~$ curl -s web:9100/metrics | grep upload_ms_bucket",
]

test "a shell's prompts are reported, and change nothing else wherever they come in the scrapes" (
  fleet: Fleet,
  places: List<(u8, u8)>,
) {
  plain = paste_of(scrapes_of(fleet))
  var lines = plain.lines()
  for (place, kind) in places {
    lines.insert(Int(place) % (lines.size + 1), prompts[Int(kind) % prompts.size])
  }

  intake = intake_of(lines.join("\n"))
  expect intake.problems.size == places.size
  expect Intake { ..intake, problems: [] } == intake_of(plain)
}
