import ../tests/helpers/reading_helpers { problem_lines }
import ./paste { read_paste }

fn scrape(name: Str, labels: Str, counts: (Int, Int)) -> Text {
  "{name}_bucket\{{labels}le=\"0.5\"} {counts.0}\n{name}_bucket\{{labels}le=\"+Inf\"} {counts.1}\n"
}

fn servers(text: Str) -> List<Text> { read_paste(text).snapshots.map(it => it.server) }

test "a /metrics page is read, whatever else is on it" {
  paste = read_paste("""
    # TYPE upload_seconds histogram
    upload_seconds_bucket\{le="+Inf",zone="a \\"#1\\"",instance="web-1"} 12 1799503200000
    upload_seconds_bucket\{instance="web-1", zone="a \\"#1\\"", le="0.25",} 1e1 1799503200000 # \{id="x"} 0.2
    upload_seconds_count\{instance="web-1"} 12
    go_goroutines 8
    requests_total 17 # \{id="y"} 1
    up 1
    """)

  layout = Layout { format: :prometheus, edges: [0.25], unit: :seconds }
  expect paste.problems == []
  expect paste.snapshots == [
    Snapshot {
      line: 2,
      server: "web-1",
      histogram: "web-1 a \"#1\"",
      metric: "upload_seconds",
      origin: "web-1\nupload_seconds\nzone=a \"#1\"",
      stamp: :dated(1_799_503_200),
      layout,
      counts: [10, 12],
    },
  ]
}

test "scrapes with no labels take their name from a server line, or else from the metric" {
  one = scrape("upload_ms", "", (1, 2))
  expect servers("{one}server a\n{one}server b\n{one}") == ["upload_ms", "a", "b"]
}

test "two histograms on one server stay apart" {
  text = scrape("up_ms", `instance="a",`, (1, 2)) + scrape("down_ms", `instance="a",`, (3, 4))
  expect read_paste(text).snapshots.map(it => it.histogram) == ["a up_ms", "a down_ms"]
  expect servers(text) == ["a", "a"]
}

test "a second scrape needs a time" {
  (first, second) = (scrape("t", "", (1, 2)), scrape("t", "", (3, 4)))
  expect problem_lines(first + second) == [3, 4]
  expect read_paste("@ 0:01\n{first}@ 0:02\n{second}").snapshots.map(it => it.counts)
    == [[1, 2], [3, 4]]
}

test "a snapshot that's cut off before +Inf is refused" {
  text = `t_bucket{le="1"} 5` + "\n" + `t_bucket{le="2"} 9`
  expect problem_lines(text) == [1] and servers(text) == []
}

test "a damaged line is reported" {
  line = each(
    `t_bucket{le="1} 5`,
    `t_bucket{le="1"}`,
    `t_bucket{a="1"} 5`,
    `t_bucket{le="x"} 5`,
    `t_bucket{`,
  )
  expect problem_lines(line) == [1]
}

test "a server is its instance, job and server line, or with only other labels, all of those" {
  labels = [
    `instance="a",status="200",`,
    `status="504",instance="a",`,
    `instance="a",job="x",`,
    `instance="a x",`,
    `job="x",status="200",`,
    `job="x",status="504",`,
    `job="x",code="504",`,
  ]

  text = labels.map(own => scrape("t", own, (1, 2))).join("")
  expect servers(text) == ["a", "a", "a x", "a x (2)", "x 200", "x 504", "504 x"]
  expect servers("server eu\n{text}")
    == ["eu a", "eu a", "eu a x", "eu a x (2)", "eu x", "eu x", "eu x"]
}

test "no labels at all are one server's, whatever the metric" {
  expect servers(scrape("up_ms", "", (1, 2)) + scrape("up_s", "", (1, 2)))
    == ["unnamed server", "unnamed server"]
}

test "an empty label is the same as none" {
  text = "@ 0:01\n{scrape("t", `instance="a",error="",z="1",`, (1, 2))}"
    + "@ 0:02\n{scrape("t", `instance="a",z="1",`, (3, 4))}"
  expect Set.of(read_paste(text).snapshots.map(it => it.histogram)).size == 1
}
