import ../tests/helpers/reading_helpers { counts_read, problem_lines }
import ../tests/helpers/scrape_helpers { histogram, scrape_at, web_1 }

test "a table is read with its server, edges, unit and times" {
  paste = read_paste("# A note\nserver eu 1\nedges ms 100 250 inf\n\n14:05 1 2 3 restart # why")
  layout = Layout { format: :plain_table, edges: [100.0, 250.0], unit: :milliseconds }
  expect paste.problems == []
  expect paste.snapshots == [
    Snapshot {
      line: 5,
      server: "eu 1",
      histogram: "eu 1",
      stamp: :clock(50_700),
      layout,
      counts: [1, 2, 3],
      follows_restart: true,
    },
  ]
}

test "a spreadsheet's header can have a unit on each edge, and leave out inf" {
  snapshot = read_paste("\u{feff}Time,0,500ms,2s\r\n14:05,0,1,2,3\r\n").snapshots[0]
  expect snapshot.layout.edges == [0.0, 500.0, 2000.0] and snapshot.layout.unit == :milliseconds
}

test "tables with no name aren't taken for the same server" {
  expect counts_read("edges 1\n1 2\nedges 2\n3 4") == ["server 1: 1 2", "server 2: 3 4"]
}

test "a bad row is reported, and the others are kept" {
  text = "server a\nedges 1 inf\n14:00 1\n14:01 1 x\n25:00 1 2\n14:03 1 -2\n14:04 5 6"
  expect problem_lines(text) == [3, 4, 5, 6]
  expect counts_read(text) == ["a: 5 6"]
}

test "a server line and an instance label that agree name one server" {
  text = scrape_at("14:00", [histogram(web_1, "1 2 3")])
    + "server web-1\n"
    + scrape_at("14:05", [histogram(web_1, "4 5 6")])

  expect counts_read(text) == ["web-1: 1 2 3", "web-1: 4 5 6"]
}

test "a new server needs its own edges" {
  expect problem_lines("server a\nedges 1\nserver b\n14:00 1 2") == [4]
}

test "an @ line gives its time to the rows that have none" {
  paste = read_paste("server a\nedges 1\n@ 0:01\n1 2\n0:02 3 4\n@ noon\n5 6")
  expect paste.snapshots.map(it => it.stamp) == [:clock(60), :clock(120)]
  expect paste.problems.map(it => it.line) == [6]
}

test "any text can be read" (text: Text) { _ = read_paste(text) }
