import ./reading/paste { read_paste }
import ./stages/sources { Choices, take_in }
import ./stages/stops { usual_stretch }
import ./tests/helpers/answer_helpers { intake_of }
import ./tests/helpers/scrape_helpers { histogram, scrape_at, statuses, web_1, web_2 }

const early = "server a\nle 1s\n0:00 9 9\n0:09 9 9 restart\n"

// The part of the warning that names the servers.
fn late_in(text: Str, choices: Map<Text, Choices> = Map()) -> Text? {
  intake = intake_of(text, choices: choices)
  warning = try describe(:late_servers, intake, usual_stretch(intake.sources))
  Text(try warning.cut_text(": ").1)
}

test "three late servers are named, and the others that hold uploads are counted" {
  late = [1, 0, 2, 1000, 4, 5].map(count => "server s{count}\nle 1s\n0:05 0 {count}\n")
  named = "s1 at 00:05 (1 upload), s2 at 00:05 (2 uploads), s1000 at 00:05 (1,000 uploads)"
  expect late_in(early + late[..4].join("")) == "{named}."
  expect late_in(early + late[..5].join("")) == "{named}, and 1 more server."
  expect late_in(early + late.join("")) == "{named}, and 2 more servers."
}

fn two_statuses() -> Text {
  scrape_at("0:05", [
    histogram(web_1 + `,status="200"`, "1 2 3"),
    histogram(web_1 + `,status="504"`, "0 0 20"),
  ])
}

test "a late server's count is that of its histograms that are switched on" {
  expect late_in(two_statuses() + early) == "web-1 at 00:05 (23 uploads)."
  choices = Map.of_pairs([(Text("web-1 504/0/1 3"), Choices { is_included: false })])
  expect late_in(two_statuses() + early, choices: choices) == "web-1 at 00:05 (3 uploads)."
}

test "labeled scrapes that begin after their server's table are warned of" {
  expect late_in(two_statuses() + early.replace("server a", "server web-1"))
    == "web-1 at 00:05 (23 uploads)."
}

// Only the names of uploads are ticked.
fn warns_of_unplaced(text: Str) -> Bool {
  paste = read_paste(text)
  intake = take_in(paste, Map(), Map.of(paste.metrics, name => (name, name.starts_with("upload"))))
  describe(:unplaced, intake, usual_stretch(intake.sources)) is not none
}

test "only the servers with unplaced histograms of ticked names count toward the two" {
  ok = histogram(`status="200"`, "1 2 3")
  expect warns_of_unplaced(ok + histogram(each("", `status="504"`, `instance="",job="a"`), "1 2 3"))
  expect not warns_of_unplaced(
    ok + each(
      histogram(`status="200"`, "1 2 3", name: "upload_milliseconds"),
      histogram(`query="select"`, "1 2 3", name: "db_query_seconds"),
      histogram(web_1, "1 2 3") + histogram(web_2, "1 2 3"),
      "server web-1\n" + histogram(`status="504"`, "1 2 3"),
      "le 1s\n1 2\nle 2s\n1 2\n",
    )
  )
}

test "a server line that has a table of its own doesn't place the scrapes under it" {
  expect warns_of_unplaced(early + statuses("", "1 2 3", "0 0 20").join(""))
}
