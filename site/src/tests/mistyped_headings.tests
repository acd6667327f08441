// However a paste's headings are written or damaged, each snapshot is its own server's or is left
// out.
import ../reading/paste { read_paste }
import ../stages/intake { Intake }
import ./helpers/answer_helpers { intake_of, outcome_of }
import ./helpers/block_helpers { Block, Blocks }
import ./helpers/csv_helpers { csv_of, eu_rows, unfinished_csv, us_rows }
import ./helpers/reading_helpers { counts_read, problem_lines, problems_in }
import ./helpers/scrape_helpers { histogram, scrape_at }

test "rows under a broken heading don't go to the one before it" {
  heading = each("edges 5 3", "edges 1s 5", "edges ms", "sever b", "server_b eu")
  text = "server a\nedges 1 2\n14:00 1 2 3\n{heading}\n14:05 4 5 6"
  expect problem_lines(text) == [4]
  expect counts_read(text) == ["a: 1 2 3"]
}

test "a table under a mistyped server line doesn't go to the server before it" {
  text = "server a\nedges 1\n14:00 1 2\nsever b\nedges 1\n14:05 3 4\nserver c\nedges 1\n14:05 5 6"
  expect problem_lines(text) == [4]
  expect counts_read(text) == ["a: 1 2", "c: 5 6"]
}

test "a scrape under a stray line isn't counted as a second server" {
  text = "server a\n"
    + scrape_at("14:00", [histogram("", "1 2 3")])
    + "curl localhost/metrics\n"
    + scrape_at("14:05", [histogram("", "4 5 6")])

  expect problem_lines(text) == [6]
  expect counts_read(text) == ["a: 1 2 3"]
}

test "a mistyped server line after a CSV doesn't give the next one to the wrong server" {
  rest = "sever us\n{csv_of(us_rows)}server asia\n{csv_of(us_rows)}"
  expect counts_read("server eu\n{csv_of(eu_rows)}{rest}") == ["eu: 9000 1000 0", "asia: 60 20 20"]
  expect counts_read("server eu\n{unfinished_csv}{rest}") == ["asia: 60 20 20"]
  expect problems_in("server eu\n{unfinished_csv}{rest}") == [
    "4: This row has 1 cell but needs 5. The whole CSV is left out. All that's under it is left out, as far as the next “server” line.",
  ]
}

// A second server's scrapes come under this heading.
fn under(heading: Str) -> Intake {
  text = "server photo_web-1\n"
    + scrape_at("14:00", [histogram("", "0 0 0")])
    + scrape_at("14:05", [histogram("", "90 90 100")])
    + "{heading}\n"
    + scrape_at("14:06", [histogram("", "9000 9000 9010")])
    + scrape_at("14:10", [histogram("", "9100 9100 9110")])

  intake_of(text)
}

test "a mistyped heading is reported, and what's under it is left out" {
  intake = under(each("server:web-2", "server:photo_web-2", "photo_web-2", "server_web-2"))
  expect outcome_of(intake) == "100 | Missed" and intake.problems.map(it => it.line) == [10]
}

test "other metrics' lines are passed over" {
  others = each("", "upload_seconds_sum 12.5\nup 1\nqueue_drift -2\n", "up\t1 1799503200000\n")
  intake = under("{others}server photo_web-2")
  expect outcome_of(intake) == "200 | Missed" and intake.problems == []
}

test "each snapshot goes to its own server, unless its heading is unreadable" (drawn: Blocks) {
  // Where no server line is in force, a stray line can't be told from a title.
  var blocks = List<Block>(), is_named = false
  for block in drawn {
    blocks.push(if block.has_heading() or is_named { block } else { Block { ..block, flaw: none } })
    if blocks[blocks.size - 1].has_heading() { is_named = block.form != :labeled_page }
  }

  paste = read_paste(List.filled_by(blocks.size, i => blocks[i].write(i)).join(""))
  for number, block in blocks {
    servers = paste.snapshots.filter(it => it.counts[0] == number).map(it => Text(it.server))
    expect servers == if block.has_heading() { ["web-{block.server}"] } else { [] }
  }

  expect paste.problems.size == blocks.count(block => block.flaw is not none)
}

test "a heading ends the server before it, unless it's written just as a metric's line is" {
  name = each("", "server:", "server_") + each("web", "photo_web", "photo.web_eu", "up")
  joint = each("", "-", "+", ",", ";", "|", ":", "=", ", ", " | ", " ", " -", "\t")
  number = each("2", "2.5", "inf")
  rest = each("", " # New", " eu", ",3")
  text = "server a\n"
    + scrape_at("14:00", [histogram("", "1 1 1")])
    + "{name}{joint}{number}{rest}\n"
    + scrape_at("14:05", [histogram("", "9 9 9")])

  is_metric =
    (name.has('_') or name == "up") and joint is " " | " -" | "\t" and rest is "" | " # New"
  paste = read_paste(text)
  expect (paste.snapshots.size, paste.problems.size) == if is_metric { (2, 0) } else { (1, 1) }
}
