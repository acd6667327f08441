import ../rules/counters { StepKind }
import ../tests/helpers/answer_helpers { intake_of, uploads_ticked }
import ../tests/helpers/scrape_helpers { histogram, queries, scrape_at, statuses, web_1 }

const ok = web_1 + `,status="200"`
const timed_out = web_1 + `,status="504"`

// The kind and the total of each step after the first, for the source with this name.
fn steps_of(name: Str, text: Str) -> List<(StepKind, Int)> {
  source = intake_of(text, ticks: uploads_ticked).sources.first_where(it => it.name == name)
    else panic("it's pasted")
  source.series.steps[1..].map(step => (step.kind, Int(step.total())))
}

fn before() -> Text {
  scrape_at("0:00", statuses(web_1, "900 1000 1000", "0 0 20"))
}

fn after() -> Text { scrape_at("0:10", statuses(web_1, "90 100 100", "0 0 25")) }

// The ways in which a snapshot with this total is read, but left out.
fn left_out(labels: Str, total: Int) -> List<Text> {
  [
    histogram(labels, "{total + 1} {total} {total}"),
    Text(histogram(labels, "0 0 {total}").cut('\n').1 else ""),
  ]
}

test "scrapes are successive in time, in whatever order they're pasted" {
  expect steps_of("web-1 504", each(before() + after(), after() + before())) == [(:restart, 25)]
}

test "a bucket that falls in the busiest histogram isn't enough" {
  text = before() + scrape_at("0:10", statuses(web_1, "800 1100 1100", "0 0 25"))
  expect steps_of("web-1 504", text) == [(:ordinary, 5)]
}

test "the busiest histogram shows a restart across a change of edges, if its total falls" {
  (counts, step) = each(("9 9 9", (StepKind.restart, 25)), ("9 9 2000", (StepKind.ordinary, 5)))
  text = before()
    + scrape_at("0:10", [histogram(timed_out, "0 0 25")])
    + histogram(ok, counts).replace(`le="3"`, `le="5"`)
  expect steps_of("web-1 504", text) == [step]
}

test "a snapshot that's left out shows no restart" {
  text =
    before() + scrape_at("0:10", [left_out(ok, 100)[each(0, 1)], histogram(timed_out, "0 0 25")])
  expect steps_of("web-1 504", text) == [(:ordinary, 5)]
}

test "a step spans a restart on either side of a snapshot that's left out" {
  busy = histogram(ok, each("9 9 9", "900 1000 1000"))
  middle = scrape_at("0:05", [busy, left_out(timed_out, 22)[each(0, 1)]])
  expect steps_of("web-1 504", before() + middle + after()) == [(:restart, 25)]
}

test "a page on which all the uploads are left out doesn't hide a restart" {
  how = each(0, 1)
  middle = scrape_at("0:05", [left_out(ok, 9)[how], left_out(timed_out, 22)[how]])
  text = before() + middle + each("", queries("1 2 3")) + after()
  expect steps_of("web-1 504", text) == [(:restart, 25)]
}

test "a scrape with only unticked names doesn't let a small reset bring in old uploads" {
  text = before()
    + queries("1 2 3")
    + scrape_at("0:05", [queries("1 2 3")])
    + scrape_at("0:10", statuses(web_1, "990 1100 1100", "0 0 3"))
  expect steps_of("web-1 200", text) == [(:ordinary, 100)]
  expect steps_of("web-1 504", text) == [(:restart, 3)]
}

test "an unticked histogram counts from zero in the ledger, and can't outweigh the uploads" {
  text = before() + queries("0 0 5000") + after() + queries("0 0 6000")
  expect intake_of(text, ticks: uploads_ticked).unticked.map(step => step.total()) == [5000, 6000]
  expect steps_of("web-1 504", text) == [(:restart, 25)]
}

test "a table neither takes its server's restart nor shows one" {
  expect steps_of("web-1", before() + after() + "server web-1\nle 1s\n0:00 5 5\n0:10 7 7")
    == [(:ordinary, 2)]
  steady = before() + scrape_at("0:10", statuses(web_1, "990 1100 1100", "0 0 25"))
  expect steps_of("web-1 504", steady + "server web-1\nle 1s\n0:00 5 5000\n0:10 7 7 restart")
    == [(:ordinary, 5)]
}

test "a histogram whose earlier lines were left out still has no known zero" {
  text = scrape_at("0:00", statuses(web_1, "900 1000 1000", "0 0")) + after()
  expect intake_of(text, ticks: uploads_ticked).sources[1].series.steps.map(step => step.from)
    == [none]
}
