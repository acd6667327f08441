import ../reading/paste { read_paste }

// Each server's runs, with times in minutes, and then the lines that were left out.
fn outline(text: Str) -> Text {
  var problems = List<Problem>()
  servers = histories(read_paste(text).snapshots, edit problems).map(history => {
    runs = history.runs.map(run => run.map(it => "{it.at / 60}").join(" "))
    "{history.server}: {runs.join(" | ")}"
  })

  (servers + problems.map(it => "not line {it.line}")).join(", ")
}

fn table_for(server: Str, edges: Str, times: [Str]) -> Text {
  "server {server}\nedges {edges}\n" + times.map(time => "{time} 1 2\n").join("")
}

test "a server's snapshots are gathered from all over the paste, and put in order" {
  text = table_for("a", "1s", ["0:10", "0:05"])
    + table_for("b", "1s", ["0:07"])
    + table_for("a", "1s", ["0:08"])
  expect outline(text) == "a: 5 8 10, b: 7"
}

test "clock times carry on past midnight" {
  text = table_for("a", "1s", ["23:55", "0:00", "0:05"]) + table_for("b", "1s", ["0:02"])
  expect outline(text) == "a: 1435 1440 1445, b: 1442"
}

test "a long day isn't taken for two" {
  text = table_for("a", "1s", ["1:00", "23:00"]) + table_for("b", "1s", ["1:00"])
  expect outline(text) == "a: 60 1380, b: 60"
}

test "a clock time takes the others' date, and no time at all is the latest" {
  text = table_for("a", "1s", ["1970-01-02T00:05", "0:10"]) + table_for("b", "1s", [""])
  expect outline(text) == "a: 1445 1450, b: 1450"
}

test "a snapshot that's pasted twice counts once" {
  expect outline(table_for("a", "1s", ["0:05", "0:05"])) == "a: 5, not line 4"
}

test "new edges begin a new run, and a new spelling of them doesn't" {
  text = table_for("a", "1s", ["0:01"])
    + table_for("a", "1000ms", ["0:02"])
    + table_for("a", "1", ["0:03"])
    + table_for("a", "2s", ["0:04"])

  expect outline(text) == "a: 1 2 3 | 4"
}

fn scrape(time: Str, edges: [Str]) -> Text {
  "@ {time}\n" + edges.map(edge => "t_bucket\{le=\"{edge}\"} 5\n").join("")
}

test "a scrape that lost a line is left out, but one with an edge added is a new run" {
  (few, all) = (["1", "+Inf"], ["1", "2", "+Inf"])
  expect outline(scrape("0:01", all) + scrape("0:02", few) + scrape("0:03", all))
    == "t: 1 3, not line 6"
  expect outline(scrape("0:01", few) + scrape("0:02", few) + scrape("0:03", all)) == "t: 1 2 | 3"
}
