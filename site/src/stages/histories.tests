import ../reading/paste { read_paste }
import ../rules/selection { select }
import ../tests/helpers/scrape_helpers { histogram, scrape_at, web_1, web_2 }

fn histories_in(text: Str, edit problems: List<Problem>) -> List<History> {
  paste = read_paste(text)
  placed = place(paste.snapshots, select(paste.metrics, false, Map()))
  histories(placed.counted, placed.schedules, paste.gaps, edit problems)
}

// Each histogram's runs, with times in minutes, and then the lines that were left out.
fn outline(text: Str) -> Text {
  var problems = List<Problem>()
  servers = histories_in(text, edit problems).map(history => {
    runs = history.runs.map(run => run.map(it => "{it.at / 60}").join(" "))
    "{history.name}: {runs.join(" | ")}"
  })

  (servers + problems.map(it => "not line {it.line}")).join(", ")
}

fn table_for(server: Str, edges: Str, times: [Str]) -> Text {
  "server {server}\nedges {edges}\n" + times.map(time => "{time} 1 2\n").join("")
}

test "a server's snapshots are gathered from all over the paste, and put in order" {
  text = table_for("a", "1s", ["0:10", "0:05"])
    + table_for("b", "1s", ["0:07"])
    + table_for("a", "1s", ["0:08"])
  expect outline(text) == "a: 5 8 10, b: 7"
}

test "clock times carry on past midnight" {
  text = table_for("a", "1s", ["23:55", "0:00", "0:05"]) + table_for("b", "1s", ["0:02"])
  expect outline(text) == "a: 1435 1440 1445, b: 1442"
}

test "a clock has passed midnight only if it goes back by over twelve hours" {
  expect outline(table_for("a", "1s", ["20:00", "8:00"])) == "a: 480 1200"
  expect outline(table_for("a", "1s", ["20:00", "7:59"])) == "a: 1200 1919"
}

test "a long day isn't taken for two" {
  text = table_for("a", "1s", ["1:00", "23:00"]) + table_for("b", "1s", ["1:00"])
  expect outline(text) == "a: 60 1380, b: 60"
}

test "a clock time takes the others' date, and no time at all is the latest" {
  text = table_for("a", "1s", ["1970-01-02T00:05", "0:10"]) + table_for("b", "1s", [""])
  expect outline(text) == "a: 1445 1450, b: 1450"
}

test "a clock time passes midnight after a date, or before one" {
  times = each(["1970-01-05T23:55", "0:00"], ["23:55", "1970-01-06T00:00"])
  expect outline(table_for("a", "1s", times)) == "a: 7195 7200"
}

test "a table passes midnight after its server's scrapes" {
  text = scrape_at("23:55", [histogram(web_1, "1 2 3")]) + table_for("web-1", "1s", ["0:00"])
  expect outline(text) == "web-1: 1435 | 1440"
}

test "servers that are half a day apart stay on one day" {
  (a, b) = each((8, 20), (20, 8))
  expect outline(table_for("a", "1s", ["{a}:00"]) + table_for("b", "1s", ["{b}:00"]))
    == "a: {a * 60}, b: {b * 60}"
}

test "a server that joins after midnight is on the day of the scrape that it's in" {
  text = ["10:00", "23:00"].map(time => scrape_at(time, [histogram(web_1, "1 2 3")])).join("")
    + scrape_at("0:00", [histogram(web_1, "1 2 3"), histogram(web_2, "1 2 3")])
  expect outline(text) == "web-1: 600 1380 1440, web-2: 1440"
}

test "servers are on the same day though the first in the paste began after midnight" {
  text = table_for("a", "1s", ["0:00", "0:05"]) + table_for("b", "1s", ["23:55", "0:00", "0:05"])
  expect outline(text) == "a: 1440 1445, b: 1435 1440 1445"
}

test "a snapshot that's pasted twice counts once" {
  expect outline(table_for("a", "1s", ["0:05", "0:05"])) == "a: 5, not line 4"
}

test "new edges begin a new run, and a new spelling of them doesn't" {
  text = table_for("a", "1s", ["0:01"])
    + table_for("a", "1000ms", ["0:02"])
    + table_for("a", "1", ["0:03"])
    + table_for("a", "2s", ["0:04"])

  expect outline(text) == "a: 1 2 3 | 4"
}

test "the same numbers in another unit are new edges, even after a table with no unit" {
  text = table_for("a", each("1ms", "1"), ["0:01"])
    + table_for("a", "1ms", ["0:02"])
    + table_for("a", "1s", ["0:03"])
    + table_for("a", "1000ms", ["0:04"])

  expect outline(text) == "a: 1 2 | 3 4"
}

test "a new spelling isn't taken for new edges after a table with no unit" {
  text = table_for("a", "1", ["0:01"])
    + table_for("a", "1s", ["0:02"])
    + table_for("a", "1000ms", ["0:03"])

  expect outline(text) == "a: 1 2 3"
}

test "separate counts and cumulative ones aren't one run, though their edges are the same" {
  expect outline(table_for("a", "1s", ["0:01"]) + "le 1s\n0:02 1 2") == "a: 1 | 2"
}

fn scrape(time: Str, edges: [Str]) -> Text {
  "@ {time}\n" + edges.map(edge => "t_bucket\{le=\"{edge}\"} 5\n").join("")
}

test "a scrape that lost a line is left out, but one with an edge added is a new run" {
  (few, all) = (["1", "+Inf"], ["1", "2", "+Inf"])
  expect outline(scrape("0:01", all) + scrape("0:02", few) + scrape("0:03", all))
    == "t: 1 3, not line 6"
  expect outline(scrape("0:01", few) + scrape("0:02", few) + scrape("0:03", all)) == "t: 1 2 | 3"
}

fn with_status(status: Int, server: Str = `instance="web-1"`) -> Text {
  histogram("{server},status=\"{status}\"", "1 2 3")
}

// The minutes between which the last histogram of the paste to be seen first appeared.
fn arrival_in(text: Str) -> (Int, Int)? {
  var problems = List<Problem>()
  arrivals = try histories_in(text, edit problems).last()?.arrivals
  arrivals.map((to, from) => (from / 60, to / 60)).pop()
}

test "a histogram arrives after its own server's previous scrape, in whatever order they're pasted" {
  scrapes = [
    scrape_at("0:10", [with_status(200, server: web_2)]),
    scrape_at("0:00", [with_status(200)]),
    scrape_at("0:05", [with_status(200)]),
    scrape_at("0:15", [with_status(200), with_status(504)]),
  ]

  expect arrival_in(scrapes.join("")) == (5, 15)
  expect arrival_in(scrapes[1..].reversed().join("")) == (5, 15)
}

test "a server's histograms pass midnight together" {
  times = ["14:00", "22:00", "6:00"]
  earlier = times.map(time => scrape_at(time, [with_status(200)])).join("")
  expect arrival_in(earlier + scrape_at("10:00", [with_status(504)])) == (30 * 60, 34 * 60)
}

test "histograms that are pasted one after the other are still in the same scrapes" {
  text = [200, 504].flat_map(
    status => ["1:00", "23:00"].map(time => scrape_at(time, [with_status(status)])).list()
  )

  expect outline(text.join("")) == "web-1 200: 60 1380, web-1 504: 60 1380"
}

// Whether web-1's timeouts stood at zero, if `line` is in the scrape before they're first read.
fn arrives_despite(line: Str) -> Bool {
  earlier = scrape_at("0:00", [with_status(200), "{line}\n"])
  later = scrape_at("0:05", [with_status(200), with_status(504)])
  arrives = arrival_in(earlier + later) is not none
  expect (arrival_in(later + earlier) is not none) == arrives
  arrives
}

test arrives_despite {
  `upload_seconds_bucket{instance="web-1",status="504",le="1"} x` => false
  `upload_seconds_bucket{instance="web-1",status="504",le="1} 0`  => false
  `upload_seconds_bucket{instance="web-1",sta`                    => false
  `upload_seconds_bucket{instance="web-1,status="504",le="1"} 0`  => false
  `upload_seconds_bucket{instance="web-1",le="1"} x`              => true
  `upload_seconds_bucket{instance="web-1",status="200",le="1} 0`  => true
  `upload_seconds_bucket{instance="web-2",sta`                    => true
  `db_query_seconds_bucket{instance="web-1",sta`                  => true
}

test "lines that are left out later don't stop a histogram from having arrived" {
  text = scrape_at("0:00", [with_status(200)]) + scrape_at("0:05", [with_status(504)])
  expect arrival_in(text + scrape_at(each("0:05", "0:10", "noon"), [with_status(504).cut('\n').0]))
    == (0, 5)
}

test "a histogram whose earlier lines had no time didn't stand at zero" {
  text = scrape_at("0:00", [with_status(200)]) + scrape_at("0:05", [with_status(504)])
  expect arrival_in(text) == (0, 5) and arrival_in(with_status(504) + text) is none
}

test "a table didn't stand at zero when its server was scraped" {
  var problems = List<Problem>()
  text = scrape_at("0:00", [with_status(200)]) + table_for("web-1", "1s", ["0:05"])
  expect histories_in(text, edit problems).map(history => history.arrivals.size) == [0, 0]
}

test "lines that were left out long before don't stop a histogram from coming back" {
  fallen = histogram(web_1 + `,status="200"`, "0 0 0")
  text = scrape_at("0:00", [with_status(200), with_status(504).cut('\n').0 + "\n"])
    + scrape_at("0:05", [with_status(200), with_status(504)])
    + scrape_at("0:10", [fallen])
    + scrape_at("0:15", [fallen, with_status(504)])
  expect arrival_in(text) == (10, 15)
}

test "a table and plain scrapes of the same server are still one history" {
  text = table_for("web-1", "1s", ["0:00"]) + scrape_at("0:05", [histogram(web_1, "1 2 3")])
  expect outline(text) == "web-1: 0 | 5"
}

test "a line that's left out is placed by its own timestamp" {
  (earlier, later) = (" 1799503200000\n", " 1799503500000\n")
  text = (with_status(200) + with_status(504)).replace("\n", later)
    + with_status(200).replace("\n", earlier)
  expect arrival_in(text) is not none
  expect arrival_in(text + with_status(504).replace("\n", "x{earlier}")) is none
}

test "lines that a stray one cuts off from their server line were still there" {
  stray = each("$ curl\n" + with_status(504), with_status(504).replace("upload", "> upload"))
  text = "server eu\n"
    + scrape_at("0:00", [with_status(200), stray])
    + "server eu\n"
    + scrape_at("0:05", [with_status(200), with_status(504)])
  expect arrival_in(text) is none
}
