// A second server's heading looks a little like another metric's line.
import ./stages/sources { Intake }
import ./tests/helpers/answer_helpers { intake_of, outcome_of }
import ./tests/helpers/scrape_helpers { histogram, scrape_at }

fn under(heading: Str) -> Intake {
  text = "server photo_web-1\n"
    + scrape_at("14:00", [histogram("", "0 0 0")])
    + scrape_at("14:05", [histogram("", "90 90 100")])
    + "{heading}\n"
    + scrape_at("14:06", [histogram("", "9000 9000 9010")])
    + scrape_at("14:10", [histogram("", "9100 9100 9110")])

  intake_of(text)
}

test "a mistyped heading is reported, and what's under it is left out" {
  intake = under(each("server:web-2", "server:photo_web-2", "photo_web-2", "server_web-2"))
  expect outcome_of(intake) == "100 | Missed" and intake.problems.map(it => it.line) == [10]
}

test "other metrics' lines are passed over" {
  others = each("", "upload_seconds_sum 12.5\nup 1\nqueue_drift -2\n", "up\t1 1799503200000\n")
  intake = under("{others}server photo_web-2")
  expect outcome_of(intake) == "200 | Missed" and intake.problems == []
}
