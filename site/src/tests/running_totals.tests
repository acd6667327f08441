// A server that never restarts has its running totals written in any way, and with slips in them.
import ../caveats { caveats }
import ../rules/helpers { ms }
import ../rules/window { pool }
import ../stages/cards { CardId, Choices }
import ../stages/intake { Intake }
import ../stages/stops { usual_stretch }
import ./helpers/answer_helpers { intake_of }
import ./helpers/scrape_helpers { histogram, scrape_at, web_1 }

test "running totals carry on where the same edges are only written another way" {
  later =
    each("edges 1000ms 3s\n0:05 960 120 20", scrape_at("0:05", [histogram(web_1, "960 1080 1100")]))
  intake = intake_of("server web-1\nle 1s 3s\n0:00 900 1000 1000\n{later}")
  expect intake.sources[1].series.steps.map(step => step.counts) == [[60, 20, 20]]
}

test "a row that's marked as a restart doesn't settle how the next table counts" {
  intake = intake_of("server a\nedges 1s\n0:01 9 1 restart\nle 1s\n0:02 10 11")
  expect intake.sources.map(it => it.counting.basis) == [:stated, :guess]
}

type Few = Int where 0 <= it <= 5
type Form = separate_table | cumulative_table | table_with_no_unit | scrape
type Slip = lost_first_edge | lost_second_edge | mistyped_edge

// The uploads in each bucket since the snapshot before, and how this one is written.
data Minute { fast: Few, middling: Few, slow: Few, form: Form, slip: Slip? }
type Minutes = List<Minute> where 2 <= it.size <= 6

fn counts_in(minutes: [Minute]) -> List<Int> {
  [minutes.sum(it => it.fast), minutes.sum(it => it.middling), minutes.sum(it => it.slow)]
}

// The last of `minutes`, with the running totals of them all.
fn snapshot_of(minutes: [Minute]) -> Text {
  (minute, time, counts) = (minutes[minutes.size - 1], "0:0{minutes.size}", counts_in(minutes))
  var edges: List<Int> = [1, 3], totals = List.filled_by(3, i => counts[..i + 1].sum())
  match minute.slip {
    some(:lost_first_edge) => _ = (edges.remove(0), totals.remove(0))
    some(:lost_second_edge) => _ = (edges.remove(1), totals.remove(1))
    some(:mistyped_edge) => edges[1] = 4
    none => {}
  }

  separate = List.filled_by(totals.size, i => totals[i] - (totals.get(i - 1) else 0))
  "server a\n" + match minute.form {
    :separate_table => "edges ms {spaced(edges.map(it => it * 1000))}\n{time} {spaced(separate)}\n"
    :cumulative_table => "le ms {spaced(edges.map(it => it * 1000))}\n{time} {spaced(totals)}\n"
    :table_with_no_unit => "le {spaced(edges)}\n{time} {spaced(totals)}\n"
    :scrape => "@ {time}\n"
      + List
        .filled_by(totals.size, i => {
          "t_seconds_bucket\{le=\"{edges.get(i).map(it => "{it}") else "+Inf"}\"} {totals[i]}\n"
        })
        .join("")
  }
}

fn spaced(numbers: [Int]) -> Text { numbers.map(it => "{it}").join(" ") }

// The engineer has put right any wrong guesses. A table that was guessed to be per interval has one
// card at first, and may have several once it's back among the scrapes.
fn corrected_intake(minutes: [Minute]) -> Intake {
  text = List.filled_by(minutes.size, i => snapshot_of(minutes[..i + 1])).join("")
  truth = Choices { unit: :seconds, shape: :separate, counting: :running }
  var choices = Map<CardId, Choices>()
  for _ in 0..2 {
    for source in intake_of(text, choices: choices).sources { choices[source.id] = truth }
  }

  intake_of(text, choices: choices)
}

test "however running totals are written, each upload is accepted once" (minutes: Minutes) {
  intake = corrected_intake(minutes.map(it => Minute { ..it, slip: none }))
  stretch = usual_stretch(intake.sources)
  accepted = pool(intake.series(), stretch.window())
  by_bucket = [0, 1000, 3000].map(low => accepted.filter(it => it.span.low == ms(low)))
  expect by_bucket.map(own => own.sum(it => Int(it.count))) == counts_in(minutes[1..])
  expect caveats(intake, stretch) == []
}

test "a slip in the edges never has an upload counted twice without a warning" (minutes: Minutes) {
  intake = corrected_intake(minutes)
  counted = intake.series().sum(series => series.steps.sum(step => step.total()))
  is_warned = caveats(intake, usual_stretch(intake.sources)).any(it => it.concern == :possible_slip)
  expect is_warned == (counted > counts_in(minutes).sum()) or (is_warned and intake.problems != [])
}
