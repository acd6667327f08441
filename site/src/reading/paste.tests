import ../tests/helpers/reading_helpers { counts_read, problem_lines }
import ../tests/helpers/scrape_helpers { histogram, scrape_at, web_1 }

test "a table is read with its server, edges, unit and times" {
  paste = read_paste("# A note\nserver eu 1\nedges ms 100 250 inf\n\n14:05 1 2 3 restart # why")
  layout = Layout { format: :plain_table, edges: [100.0, 250.0], unit: :milliseconds }
  expect paste.problems == []
  expect paste.snapshots == [
    Snapshot {
      line: 5,
      server: "eu 1",
      histogram: "eu 1",
      stamp: :clock(50_700),
      layout,
      counts: [1, 2, 3],
      follows_restart: true,
    },
  ]
}

test "a spreadsheet's header can have a unit on each edge, and leave out inf" {
  snapshot = read_paste("\u{feff}Time,0,500ms,2s\r\n14:05,0,1,2,3\r\n").snapshots[0]
  expect snapshot.layout.edges == [0.0, 500.0, 2000.0] and snapshot.layout.unit == :milliseconds
}

test "tables with no name aren't taken for the same server" {
  expect counts_read("edges 1\n1 2\nedges 2\n3 4") == ["server 1: 1 2", "server 2: 3 4"]
}

test "a bad row is reported, and the others are kept" {
  text = "server a\nedges 1 inf\n14:00 1\n14:01 1 x\n25:00 1 2\n14:03 1 -2\n14:04 5 6"
  expect problem_lines(text) == [3, 4, 5, 6]
  expect counts_read(text) == ["a: 5 6"]
}

test "rows under a broken heading don't go to the one before it" {
  heading = each("edges 5 3", "edges 1s 5", "edges ms", "sever b", "server_b eu")
  text = "server a\nedges 1 2\n14:00 1 2 3\n{heading}\n14:05 4 5 6"
  expect problem_lines(text) == [4]
  expect counts_read(text) == ["a: 1 2 3"]
}

test "a table under a mistyped server line doesn't go to the server before it" {
  text = "server a\nedges 1\n14:00 1 2\nsever b\nedges 1\n14:05 3 4\nserver c\nedges 1\n14:05 5 6"
  expect problem_lines(text) == [4]
  expect counts_read(text) == ["a: 1 2", "c: 5 6"]
}

test "a scrape under a stray line isn't counted as a second server" {
  text = "server a\n"
    + scrape_at("14:00", [histogram("", "1 2 3")])
    + "curl localhost/metrics\n"
    + scrape_at("14:05", [histogram("", "4 5 6")])

  expect problem_lines(text) == [6]
  expect counts_read(text) == ["a: 1 2 3"]
}

test "a server line and an instance label that agree name one server" {
  text = scrape_at("14:00", [histogram(web_1, "1 2 3")])
    + "server web-1\n"
    + scrape_at("14:05", [histogram(web_1, "4 5 6")])

  expect counts_read(text) == ["web-1: 1 2 3", "web-1: 4 5 6"]
}

test "a new server needs its own edges" {
  expect problem_lines("server a\nedges 1\nserver b\n14:00 1 2") == [4]
}

test "an @ line gives its time to the rows that have none" {
  paste = read_paste("server a\nedges 1\n@ 0:01\n1 2\n0:02 3 4\n@ noon\n5 6")
  expect paste.snapshots.map(it => it.stamp) == [:clock(60), :clock(120)]
  expect paste.problems.map(it => it.line) == [6]
}

test "any text can be read" (text: Text) { _ = read_paste(text) }

const prompt = "ann@box:~$ curl -s web-1:9100/metrics\n"

// Three scrapes under one server line, each after a prompt. `second` is in place of the second.
fn session(second: Str) -> Text {
  "server web-1\n"
    + scrape_at("14:00", [prompt, histogram("", "9000 10000 10000")])
    + scrape_at("14:05", [second, histogram("", "9090 10100 10100")])
    + scrape_at("14:10", [prompt, histogram("", "9150 10180 10200")])
}

test "the scrapes after a shell's prompt are read, under the server line in force" {
  text = session(each(prompt, "$ curl localhost/metrics\n", "[ann@box ~]$\n", "box ~ $ ./scrape\n"))
  expect problem_lines(text) == [3, 8, 13]
  expect counts_read(text)
    == ["web-1: 9000 10000 10000", "web-1: 9090 10100 10100", "web-1: 9150 10180 10200"]
}

test "any other stray line leaves out all that follows, even after a later prompt" {
  text = session(each("sever web-2\n", "sever $web\n", "sever web-2 # costs 5$\n"))
  expect problem_lines(text) == [3, 8, 13] and counts_read(text) == ["web-1: 9000 10000 10000"]
}

test "a table after a prompt is left out as far as the next server line, and the scrapes aren't" {
  text =
    session(prompt + each("le 1s\n", "") + "14:01 1 2\n") + "server b\n{prompt}le 1s\n14:00 3 4"
  expect counts_read(text)[1..] == ["web-1: 9090 10100 10100", "web-1: 9150 10180 10200", "b: 3 4"]
}

test "a bucket's line after a prompt is a lost line, but its name in a command isn't" {
  (command, gaps) = each((`upload_seconds_bucket{le="1"} 5`, 1), ("grep upload_seconds_bucket", 0))
  expect read_paste(session("$ {command}\n")).gaps["web-1"].size == gaps
}
