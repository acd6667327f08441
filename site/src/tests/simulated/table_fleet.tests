// Simulates servers whose uploads' real times are known, writes out the tables that they would
// report, and checks the whole pipeline against the truth.
import ../../rules/bounds { Share, Target, judge, percentile }
import ../../rules/grid { round_edges }
import ../../rules/helpers { ms }
import ../../rules/merge { combine }
import ../../rules/window { TimeWindow }
import ../../stages/cards { Choices }
import ../../stages/intake { Intake }
import ../../stages/recognize { Counting, Shape }
import ../helpers/answer_helpers { intake_of }

type Millis = Int where 0 <= it <= 40

data Minute { uploads: List<Millis>, restarts_first: Bool }

data Simulated {
  edges: List<Millis>,
  in_seconds: Bool,
  is_cumulative: Bool,
  is_running: Bool,
  minutes: List<Minute>,
}

fn Simulated.write(self, name: Str) -> Text {
  edges = Set.of(@edges + [20]).keys().sorted()
  written = edges.map(edge => if @in_seconds { "0.{edge.zero_pad(3)}s" } else { "{edge}ms" })
  var text = "server {name}\nedges {written.join(" ")}\n", held = List<Millis>()
  for i, minute in @minutes {
    if minute.restarts_first or not @is_running { held.clear() }
    held.extend(minute.uploads)
    cells = List.filled_by(edges.size + 1, at => {
      low = if @is_cumulative { -1 } else { edges.get(at - 1) else -1 }
      "{held.count(time => low < time <= (edges.get(at) else 40))}"
    })

    mark = if minute.restarts_first and @is_running { "restart" } else { "" }
    text.add("{i / 60}:{(i % 60).zero_pad(2)} {cells.join(" ")} {mark}\n")
  }

  text
}

fn simulated_intake(servers: [Simulated]) -> Intake {
  text = List.filled_by(servers.size, i => servers[i].write("{i}")).join("")
  choices = Map.of(intake_of(text).sources, source => {
    server = servers[source.name.to_int() else panic("each is named by its position")]
    shape: Shape = if server.is_cumulative { :cumulative } else { :separate }
    counting: Counting = if server.is_running { :running } else { :per_interval }
    (source.id, Choices { shape, counting })
  })

  intake_of(text, choices: choices)
}

test "the pipeline agrees with the uploads' real times" (
  servers: List<Simulated>,
  share: Share,
  limit: Millis,
) {
  intake = simulated_intake(servers)
  expect intake.problems == []

  // The window leaves out each server's first minute, and all from its fifth on.
  real = servers
    .flat_map(
      it => it.minutes.first_items(4)[min(1, it.minutes.size)..].flat_map(minute => minute.uploads)
    )
    .sorted()
  window = TimeWindow { from: 0, to: 180 }
  combined = combine(intake.sources.map(it => it.series), window, buckets => round_edges(buckets))
  expect combined.common.sum(it => it.count) == real.size
  expect combined.common.all(
    it => it.at_least <= real.count(time => it.span.holds(ms(time))) <= it.at_most
  )
  if real.is_empty() { return }

  real_percentile = real[(real.size * share).ceil_div(100_000) - 1]
  expect percentile(combined.original, share) is some(range) and range.holds(ms(real_percentile))
  verdict = judge(combined.original, Target { share, limit: ms(limit) })
  expect verdict != if real_percentile <= limit { :missed } else { :met }
}
