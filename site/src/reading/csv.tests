import ../tests/helpers/csv_helpers { csv_of, eu_rows, unfinished_csv, us_rows }
import ../tests/helpers/reading_helpers { counts_read, problem_lines, problems_in }
import ../tests/helpers/scrape_helpers { histogram, scrape_at, web_1 }
import ./paste { read_paste }
import ./snapshot { Snapshot }

test "a CSV is one snapshot, however it's spaced" {
  paste = read_paste("""
    server eu
     above_ms,up_to_ms,uploads,at_least,at_most # From Ann
    0,1.048576,1,1,1

    1.048576, 1e3, 2.0, 2, 2 # Slow
    1000,+Inf,1000000000000,1000000000000,1000000000000
    """)

  layout = Layout { format: :csv, edges: [1.048576, 1000.0], unit: :milliseconds }
  expect paste.problems == [] and paste.snapshots.size == 1
  expect paste.snapshots[0] == Snapshot {
    line: 2,
    server: "eu",
    histogram: "eu",
    stamp: :missing,
    layout,
    counts: [1, 2, 1_000_000_000_000],
  }
}

test "CSVs are numbered along with the unnamed tables, even if they're damaged" {
  expect counts_read("edges 1\n1 2\n{csv_of(eu_rows)}{unfinished_csv}{csv_of(us_rows)}edges 1\n3 4")
    == ["server 1: 1 2", "server 2: 9000 1000 0", "server 4: 60 20 20", "server 5: 3 4"]
}

test "a damaged CSV is reported once, and the next one is read" {
  (rows, problem) = each(
    ("", "2: No row goes up to “inf”."),
    ("0,1,5,5,5 1,2,5,5,5", "2: No row goes up to “inf”."),
    ("0,inf,7,7,7", "2: There have to be at least two rows."),
    ("0,1,5,5 1,inf,5", "3: This row has 4 cells but needs 5."),
    ("0,1,5,5,5 1,inf,5,5,5,", "4: This row has 6 cells but needs 5."),
    ("0,1,,5,5,5 1,inf,5,5,5", "3: This row has 6 cells but needs 5."),
    ("0,1,5,5,5 oops 1,inf,5,5,5", "4: This row has 1 cell but needs 5."),
    ("1,2,5,5,5 2,inf,5,5,5", "3: This row has to begin at 0, and not at “1”."),
    (
      "0,1,5,5,5 2,inf,5,5,5 1,2,5,5,5",
      "4: This row has to begin at the end of the row before it, and not at “2”.",
    ),
    (
      "0,2,5,5,5 1,inf,5,5,5",
      "4: This row has to begin at the end of the row before it, and not at “1”.",
    ),
    ("0,0,5,5,5 0,inf,5,5,5", "3: This row has to end above where it begins."),
    ("0,2,5,5,5 2,1,5,5,5 1,inf,5,5,5", "4: This row has to end above where it begins."),
    ("0,1s,5,5,5 1s,inf,5,5,5", "3: “1s” isn't a number of milliseconds."),
    ("0,1,5,5,5 x,2,5,5,5", "4: “x” isn't a number of milliseconds."),
    ("-1,1,5,5,5 1,inf,5,5,5", "3: “-1” isn't a number of milliseconds."),
    ("0,9e9,5,5,5 9e9,inf,5,5,5", "3: “9e9” milliseconds is over 100 days."),
    ("0,1,-5,5,5 1,inf,5,5,5", "3: “-5” is negative, which a count can't be."),
    ("0,1,5,0.5,5 1,inf,5,5,5", "3: “0.5” isn't a whole number."),
    ("0,1,5,5,5 1,inf,5,5,", "4: “” isn't a whole number."),
    (
      "0,1,5,5,5 1,inf,5,2,4",
      "4: This row can't have 5 uploads, if it has at least 2 and at most 4.",
    ),
    ("0,1,5,5,5 1,inf,5,0,9", "4: This row is an estimate, so a row next to it has to be one too."),
    ("0,1,5,5,5 1,2,5,0,9", "2: No row goes up to “inf”."),
    ("0,1,2e12,5,5 1,inf,5,5,5", "3: “2e12” is over a trillion, which is too many."),
  )

  text = "server us\n" + csv_of(rows) + csv_of(us_rows)
  expect problems_in(text) == ["{problem} The whole CSV is left out."]
  expect counts_read(text) == ["us: 60 20 20"]
}

test "a CSV that contradicts itself is reported at a row that's out of bounds, or else a lone estimate" {
  (rows, line) = each(
    ("0,3000,1000,10,10 3000,inf,0,90,90", 6),
    ("0,3000,1000,1000,1000 3000,inf,0,0,500", 7),
    ("0,1,5,0,9 1,2,5,5,5 2,inf,4,5,5", 8),
    ("0,1,5,0,9 1,2,5,5,5 2,inf,5,0,9", 6),
    ("0,1,5,0,9 1,2,5,0,9 2,3,5,5,5 3,4,5,0,9 4,inf,5,5,5", 9),
    ("0,1,5,9,0 1,inf,5,9,0", 6),
  )

  text = csv_of(eu_rows) + csv_of(rows)
  expect problem_lines(text) == [line] and counts_read(text) == ["server 1: 9000 1000 0"]
}

test "whatever cuts a CSV short is read as usual" {
  (next, snapshot) = each(
    ("server us\n{csv_of(us_rows)}", "us: 60 20 20"),
    ("edges 1\n1 2", "eu: 1 2"),
    (scrape_at("14:00", [histogram(web_1, "1 2 3")]), "web-1: 1 2 3"),
    (histogram(web_1, "1 2 3") + "1000,inf,5,5,5", "web-1: 1 2 3"),
  )

  text = "server eu\n{unfinished_csv}{next}"
  expect problem_lines(text) == [2] and counts_read(text) == [snapshot]
}

test "a CSV's rows are never taken for those of the table above it" {
  above = "edges 1 2 3 4\n1 2 3 4 5\n"
  expect counts_read(above + csv_of("0,1,5,5,5 2,inf,5,5,5 1,2,5,5,5")) == ["server 1: 1 2 3 4 5"]

  text = above + csv_of("{us_rows} 1,2,3,4,5")
  expect counts_read(text) == ["server 1: 1 2 3 4 5", "server 2: 60 20 20"]
  expect problem_lines(text) == [7]
}

test "a damaged bucket's line after an unfinished CSV is still a lost line" {
  text =
    "{unfinished_csv}> {histogram(web_1, "1")}" + scrape_at("14:05", [histogram(web_1, "1 2 3")])
  expect read_paste(text).gaps["web-1"].map(it => it.line) == [3]
}
