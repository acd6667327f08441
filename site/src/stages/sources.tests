import ../breakdown { Breakdown }
import ../charts/axes { TimeAxis }
import ../charts/band { band }
import ../charts/timeline { bars }
import ../exports { report }
import ../reading/paste { read_paste }
import ../rules/bounds { Share, Target, judge, percentile }
import ../rules/grid { round_edges }
import ../rules/helpers { above, ms, span }
import ../rules/merge { combine }
import ../rules/window { TimeWindow, tally }
import ../tests/helpers/answer_helpers { intake_of }
import ../tests/helpers/scrape_helpers { histogram, scrape_at, web_1, web_2 }
import ./common_edges { GridKind, grid_for }
import ./grouping { Grouping, Groups }
import ./stops { usual_stretch }

fn counts_in(source: Source) -> List<List<Count>> { source.series.steps.map(step => step.counts) }

test "cumulative running totals in seconds become separate counts for each step" {
  source = intake_of("edges 0.1 0.25\n0:00 5 8 9\n0:01 6 12 13\n0:02 1 1 1").sources[0]
  expect source.series.spans == [span(0, 100), span(100, 250), above(250)]
  expect counts_in(source) == [[5, 3, 1], [1, 3, 0], [1, 0, 0]]
}

test "a restart that cumulative counts hide is found in the separate ones" {
  source = intake_of("le 1s\n0:00 5 10\n0:01 50 52\n0:02 60 63").sources[0]
  expect counts_in(source) == [[5, 5], [50, 2], [10, 1]]
}

test "a cumulative row that falls is left out" {
  intake = intake_of("le 1s\n0:00 5 10\n0:01 50 20\n0:02 60 70")
  expect intake.problems.map(it => it.line) == [3]
  expect counts_in(intake.sources[0]) == [[5, 5], [55, 5]]
}

test "an upgraded server is two sources, and the second starts where the first ended" {
  intake = intake_of("server a\nedges 1s\n0:00 5 1\n0:01 6 1\nedges 2s\n0:02 4 0")
  expect intake.sources.map(it => (it.name, it.server)) == [("a (old)", 0), ("a (new)", 0)]
  expect intake.sources[1].series.steps[0].from == 60
}

test "running totals carry on where the same edges are only written another way" {
  later =
    each("edges 1000ms 3s\n0:05 960 120 20", scrape_at("0:05", [histogram(web_1, "960 1080 1100")]))
  intake = intake_of("server web-1\nle 1s 3s\n0:00 900 1000 1000\n{later}")
  expect counts_in(intake.sources[1]) == [[60, 20, 20]]
}

test "a row that's marked as a restart doesn't settle how the next table counts" {
  intake = intake_of("server a\nedges 1s\n0:01 9 1 restart\nle 1s\n0:02 10 11")
  expect intake.sources.map(it => it.counting.basis) == [:stated, :guess]
}

test "a unit that's given later holds for the whole run" {
  source = intake_of("server a\nedges 2\n0:00 5 1\nedges 2ms\n0:01 6 1").sources[0]
  expect source.unit.basis == :stated and source.series.spans == [span(0, 2), above(2)]
}

test "an edge in seconds is exactly the same as one in milliseconds" {
  edges = List.filled_by(5000, i => "{(i + 1) / 1000}.{((i + 1) % 1000).zero_pad(3)}")
  source = intake_of("edges s {edges.join(" ")}\n{"0 ".repeat(5001)}").sources[0]
  expect source.series.spans[..5000] == List.filled_by(5000, i => span(i, i + 1))
}

test "a server's sources are together, though another's lines come between them" {
  text = [web_1 + `,status="200"`, web_2, web_1 + `,status="504"`].map(it => histogram(it, "1 2 3"))
  expect intake_of(text.join("")).sources.map(it => Text(it.name))
    == ["web-1 200", "web-1 504", "web-2"]
}

test "edges that don't fit their unit are refused" {
  intake = intake_of("edges {each("1e9s", "0.1ns 0.2ns")}\n0:00 5 1\n0:01 5 1 1")
  expect intake.problems.size == 2 and counts_in(intake.sources[0]) == []
}

test "the usual window starts before any snapshot only if no server has two" {
  (two, one) = ("server a\nedges 1s\n0:01 1 1\n0:02 2 2\n", "server b\nedges 1s\n0:03 1 1\n")
  expect usual_stretch(intake_of(two).sources).window().from == 60
  expect usual_stretch(intake_of(two + one).sources).window().from == 60
  expect usual_stretch(intake_of(one + "server c\nedges 1s\n0:04 1 1").sources).window().from
    is none
  expect usual_stretch([]).window().from is none
}

test "a scrape above the first @ line isn't taken for the last" {
  intake = intake_of(
    histogram(web_1, "900 1000 1000")
      + scrape_at("14:05", [histogram(web_1, "960 1080 1100")])
      + scrape_at("14:10", [histogram(web_1, "970 1090 1110")])
      + scrape_at("14:11", [histogram(web_2, "0 0 0")])
  )

  expect counts_in(intake.sources[0]) == [[960, 120, 20], [10, 0, 0]]
  expect intake.problems.map(it => it.line) == [1]
}

test "an upgrade that only drops an edge counts once a second scrape bears it out" {
  text = scrape_at("0:00", [histogram(web_1, "9 9 9")])
    + scrape_at("0:05", [histogram(web_1, "0 4 4").cut('\n').1 else ""])
  alone = intake_of(text)
  expect alone.problems.size == 1 and alone.sources.map(counts_in) == [[[9, 0, 0]]]
  borne_out = intake_of(text + scrape_at("0:10", [histogram(web_1, "0 5 7").cut('\n').1 else ""]))
  expect borne_out.problems == [] and counts_in(borne_out.sources[1]) == [[4, 0], [1, 2]]
}

// The rest of this file simulates servers whose uploads' real times are known, writes out what
// they would report, and checks the whole pipeline against the truth.
type Millis = Int where 0 <= it <= 40

data Minute { uploads: List<Millis>, restarts_first: Bool }

data Simulated {
  edges: List<Millis>,
  in_seconds: Bool,
  is_cumulative: Bool,
  is_running: Bool,
  minutes: List<Minute>,
}

fn Simulated.write(self, name: Str) -> Text {
  edges = Set.of(@edges + [20]).keys().sorted()
  written = edges.map(edge => if @in_seconds { "0.{edge.zero_pad(3)}s" } else { "{edge}ms" })
  var text = "server {name}\nedges {written.join(" ")}\n", held = List<Millis>()
  for i, minute in @minutes {
    if minute.restarts_first or not @is_running { held.clear() }
    held.extend(minute.uploads)
    cells = List.filled_by(edges.size + 1, at => {
      low = if @is_cumulative { -1 } else { edges.get(at - 1) else -1 }
      "{held.count(time => low < time <= (edges.get(at) else 40))}"
    })

    mark = if minute.restarts_first and @is_running { "restart" } else { "" }
    text.add("{i / 60}:{(i % 60).zero_pad(2)} {cells.join(" ")} {mark}\n")
  }

  text
}

fn simulated_intake(servers: [Simulated]) -> Intake {
  paste = read_paste(List.filled_by(servers.size, i => servers[i].write("{i}")).join(""))
  choices = Map.of(take_in(paste, Map(), Map()).sources, source => {
    server = servers[source.name.to_int() else panic("each is named by its position")]
    shape: Shape = if server.is_cumulative { :cumulative } else { :separate }
    counting: Counting = if server.is_running { :running } else { :per_interval }
    (source.id, Choices { shape, counting })
  })

  take_in(paste, choices, Map())
}

test "the pipeline agrees with the uploads' real times" (
  servers: List<Simulated>,
  share: Share,
  limit: Millis,
) {
  intake = simulated_intake(servers)
  expect intake.problems == []

  // The window leaves out each server's first minute, and all from its fifth on.
  real = servers
    .flat_map(
      it => it.minutes.first_items(4)[min(1, it.minutes.size)..].flat_map(minute => minute.uploads)
    )
    .sorted()
  window = TimeWindow { from: 0, to: 180 }
  combined = combine(intake.sources.map(it => it.series), window, buckets => round_edges(buckets))
  expect combined.common.sum(it => it.count) == real.size
  expect combined.common.all(
    it => it.at_least <= real.count(time => it.span.holds(ms(time))) <= it.at_most
  )
  if real.is_empty() { return }

  real_percentile = real[(real.size * share).ceil_div(100_000) - 1]
  expect percentile(combined.original, share) is some(range) and range.holds(ms(real_percentile))
  verdict = judge(combined.original, Target { share, limit: ms(limit) })
  expect verdict != if real_percentile <= limit { :missed } else { :met }
}

// Pastes are built from these, since random text would never get past the reader.
const odd_lines: List<Text> = [
  "server a",
  "server b",
  "edges 0 1",
  "le 1s 2s",
  "edges 1e-12 1e30",
  "edges ns 0 8e15",
  "0:00 0 0 0",
  "23:00 1 2 3",
  "11:00 9 2 1 restart",
  "1e12 1e12 1e12",
  "0000-01-01T00:00 1 1 1",
  "9999-12-31 23:59 5 5 5",
  "@ 12:00",
  "@ ?",
  `t_bucket{le="1"} 4`,
  `t_bucket{le="0"} 9 0`,
  `t_bucket{le="+Inf"} 5`,
  `t_bucket{le="+Inf"} 9 0`,
]

test "an odd paste still adds up, and can be drawn and reported" (picks: List<u8>, kind: GridKind) {
  intake = intake_of(picks.map(pick => odd_lines[Int(pick) % odd_lines.size]).join("\n"))
  stretch = usual_stretch(intake.sources)
  series = intake.series()
  combined = combine(series, stretch.window(), buckets => grid_for(buckets, kind, "1s"))
  accepted = tally(series, stretch.window(), :accepted)
  expect combined.common.sum(it => it.count) == accepted
  targets = [Target { share: 99_000, limit: ms(1500) }]
  _ = report(
    intake,
    stretch,
    Groups(intake, :nothing),
    none,
    combined.original,
    [1, 100_000],
    targets,
  )
  for grouping in [Grouping.server, :edges, :label("zone")] {
    groups = Groups(intake, grouping)
    breakdown = Breakdown(groups, intake.sources, combined.original, 99_000)
    _ = report(intake, stretch, groups, breakdown, groups.add_up(combined.original), [1], targets)
  }

  expect not bars(series, stretch).accepted.contains("NaN")
  if accepted > 0 {
    expect not band(combined.original, TimeAxis(combined.original)).doubt.contains("NaN")
  }
}
