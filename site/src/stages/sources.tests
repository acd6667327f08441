import ../rules/bucket { Count }
import ../rules/helpers { above, span }
import ../tests/helpers/answer_helpers { intake_of }
import ../tests/helpers/scrape_helpers { histogram, scrape_at, web_1, web_2 }

fn counts_in(source: Source) -> List<List<Count>> { source.series.steps.map(step => step.counts) }

test "cumulative running totals in seconds become separate counts for each step" {
  source = intake_of("edges 0.1 0.25\n0:00 5 8 9\n0:01 6 12 13\n0:02 1 1 1").sources[0]
  expect source.series.spans == [span(0, 100), span(100, 250), above(250)]
  expect counts_in(source) == [[5, 3, 1], [1, 3, 0], [1, 0, 0]]
}

test "a restart that cumulative counts hide is found in the separate ones" {
  source = intake_of("le 1s\n0:00 5 10\n0:01 50 52\n0:02 60 63").sources[0]
  expect counts_in(source) == [[5, 5], [50, 2], [10, 1]]
}

test "a cumulative row that falls is left out" {
  intake = intake_of("le 1s\n0:00 5 10\n0:01 50 20\n0:02 60 70")
  expect intake.problems.map(it => it.line) == [3]
  expect counts_in(intake.sources[0]) == [[5, 5], [55, 5]]
}

test "an upgraded server is two sources, and the second starts where the first ended" {
  intake = intake_of("server a\nedges 1s\n0:00 5 1\n0:01 6 1\nedges 2s\n0:02 4 0")
  expect intake.sources.map(it => (it.name, it.server)) == [("a (old)", 0), ("a (new)", 0)]
  expect intake.sources[1].series.steps[0].from == 60
}

test "a unit that's given later holds for the whole run" {
  source = intake_of("server a\nedges 2\n0:00 5 1\nedges 2ms\n0:01 6 1").sources[0]
  expect source.unit.basis == :stated and source.series.spans == [span(0, 2), above(2)]
}

test "an edge in seconds is exactly the same as one in milliseconds" {
  edges = List.filled_by(5000, i => "{(i + 1) / 1000}.{((i + 1) % 1000).zero_pad(3)}")
  source = intake_of("edges s {edges.join(" ")}\n{"0 ".repeat(5001)}").sources[0]
  expect source.series.spans[..5000] == List.filled_by(5000, i => span(i, i + 1))
}

test "a server's sources are together, though another's lines come between them" {
  text = [web_1 + `,status="200"`, web_2, web_1 + `,status="504"`].map(it => histogram(it, "1 2 3"))
  expect intake_of(text.join("")).sources.map(it => Text(it.name))
    == ["web-1 200", "web-1 504", "web-2"]
}

test "edges that don't fit their unit are refused" {
  intake = intake_of("edges {each("1e9s", "0.1ns 0.2ns")}\n0:00 5 1\n0:01 5 1 1")
  expect intake.problems.size == 2 and counts_in(intake.sources[0]) == []
}

test "a scrape above the first @ line isn't taken for the last" {
  intake = intake_of(
    histogram(web_1, "900 1000 1000")
      + scrape_at("14:05", [histogram(web_1, "960 1080 1100")])
      + scrape_at("14:10", [histogram(web_1, "970 1090 1110")])
      + scrape_at("14:11", [histogram(web_2, "0 0 0")])
  )

  expect counts_in(intake.sources[0]) == [[960, 120, 20], [10, 0, 0]]
  expect intake.problems.map(it => it.line) == [1]
}

test "an upgrade that only drops an edge counts once a second scrape bears it out" {
  text = scrape_at("0:00", [histogram(web_1, "9 9 9")])
    + scrape_at("0:05", [histogram(web_1, "0 4 4").cut('\n').1 else ""])
  alone = intake_of(text)
  expect alone.problems.size == 1 and alone.sources.map(counts_in) == [[[9, 0, 0]]]
  borne_out = intake_of(text + scrape_at("0:10", [histogram(web_1, "0 5 7").cut('\n').1 else ""]))
  expect borne_out.problems == [] and counts_in(borne_out.sources[1]) == [[4, 0], [1, 2]]
}
