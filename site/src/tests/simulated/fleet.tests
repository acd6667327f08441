// Checks the pipeline against the truth about simulated servers, from the pasted text on.
import ../../caveats { caveats }
import ../../reading/paste { read_paste }
import ../../reading/snapshot { Paste }
import ../../rules/bounds { Share, Target, judge, percentile }
import ../../rules/counters { Step }
import ../../rules/grid { every_edge, round_edges }
import ../../rules/helpers { ms }
import ../../rules/merge { combine }
import ../../rules/window { TimeWindow, tally }
import ../../stages/cards { AllChoices }
import ../../stages/intake { Intake, take_in }
import ../../stages/stops { usual_stretch }
import ../helpers/answer_helpers { intake_of }
import ./fleet_helpers {
  Fleet, Interval, Millis, Minute, Naming, Others, Scraped, Server, Status, Upload, accepted,
  all_along, buckets_of, clock, other_histogram, other_on, paste_of, paste_with, placed_inside,
  scrapes_of, windows_of, with_others,
}
import ./plain_rules { pipeline_outcome, plain_outcome }

test "uploads that a server's scrapes place inside the window are accepted once" (fleet: Fleet) {
  intake = intake_of(paste_of(scrapes_of(fleet)))
  expect intake.problems == []
  for window in windows_of(fleet) {
    expect accepted(intake, window) == buckets_of(placed_inside(fleet, window))
  }

  expect intake.servers.size == fleet.size
}

test "the answer agrees with the uploads' real times" (fleet: Fleet, share: Share, limit: Millis) {
  intake = intake_of(paste_of(scrapes_of(fleet)))
  combined = combine(intake.series(), all_along, buckets => round_edges(buckets))
  real = placed_inside(fleet, all_along).map(it => it.time).sorted()
  expect combined.common.sum(it => it.count) == real.size
  expect combined.common.all(
    it => it.at_least <= real.count(time => it.span.holds(ms(time))) <= it.at_most
  )
  if real.is_empty() { return }

  real_percentile = real[(real.size * share).ceil_div(100_000) - 1]
  expect percentile(combined.original, share) is some(range) and range.holds(ms(real_percentile))
  verdict = judge(combined.original, Target { share, limit: ms(limit) })
  expect verdict != if real_percentile <= limit { :missed } else { :met }
}

// It restarts before each scrape where that would show. It has timeouts all along, so that their
// histogram never goes missing.
fn crash_loop(naming: Naming, minutes: [List<Upload>]) -> Server {
  intervals = minutes.map(uploads => Interval {
    upgrade: none,
    may_restart: true,
    uploads: uploads + [Upload { time: 30, status: :timeout }],
    second: 0,
  })

  Server { naming, joins: 0, edges: 0, unit: 0, intervals }
}

type Minutes = List<List<Upload>> where 2 <= it.size <= 4

test "a crash loop loses no uploads, and isn't taken for a slip" (
  naming: Naming,
  minutes: Minutes,
  rest: Fleet,
) {
  fleet = [crash_loop(naming, minutes)] + rest
  intake = intake_of(paste_of(scrapes_of(fleet)))
  for window in windows_of(fleet) {
    expect accepted(intake, window) == buckets_of(placed_inside(fleet, window))
  }

  expect questions_only_the_doubtful(intake, fleet)
}

// Only new edges and steps that outgrew a scrape are questioned, and the plain rules say which.
fn questions_only_the_doubtful(intake: Intake, fleet: [Server]) -> Bool {
  scrapes = scrapes_of(fleet)
  pipeline_outcome(intake) == plain_outcome(scrapes, scrapes.map(it => Text(it.metric)))
    and intake.sources.all(
      source => source.series.steps.all(
        step => step.kind == :new_edges or source.slips.get(step.to) is none | some(:may_hold_older)
      )
    )
}

type Damage = cut_off | lost_line | falling | bad_counts | bad_edges | bad_labels | junk | bad_time

fn damaged(lines: [Text], damage: Damage) -> List<Text> {
  match damage {
    :cut_off => lines[..lines.size - 1].list()
    :lost_line => lines[1..].list()
    :falling => ["{lines[0].cut(' ').0} 999"] + lines[1..].list()
    :bad_counts => lines.map(line => "{line}x")
    :bad_edges => lines.map(line => line.replace("le=", "el="))
    :bad_labels => lines.map(line => line.replace("\",", ","))
    :junk => lines.map(line => "> {line}")
    :bad_time => ["@ noon"] + lines.list()
  }
}

test "damaged lines never bring in uploads from outside the window" (
  fleet: Fleet,
  victim: Status,
  when: Minute,
) {
  scrapes = scrapes_of(fleet)
  for damage in Damage.all {
    intake = intake_of(paste_with(scrapes, it => {
      is_hit = it.at / 60 == when and it.labels.contains("\"{victim.name}\"")
      if is_hit { damaged(it.lines(), damage) } else { it.lines() }
    }))

    for from in scrapes.map(it => it.at) {
      window = TimeWindow { ..all_along, from }
      expect accepted(intake, window).size <= placed_inside(fleet, window).size
    }
  }
}

test "a scrape that lost its time never brings in uploads from outside the window" (
  fleet: Fleet,
  victim: u8,
) {
  scrapes = scrapes_of(fleet)
  lost = scrapes.get(Int(victim) % max(scrapes.size, 1)) else return
  untimed = scrapes.filter(it => it.server == lost.server and it.at == lost.at)
  top = untimed.map(it => "{it.heading}\n{it.lines().join("\n")}\n").join("")
  intake = intake_of(top + paste_of(scrapes.filter(it => not untimed.has(it))))
  for from in scrapes.map(it => it.at) {
    window = TimeWindow { ..all_along, from }
    expect accepted(intake, window).size <= placed_inside(fleet, window).size
  }
}

test "nothing but uploads is ever accepted" (first: Server, rest: Fleet, others: Others) {
  fleet = [first] + rest
  intake = intake_of(paste_of(with_others(fleet, others)))
  expect accepted(intake, all_along).size <= placed_inside(fleet, all_along).size
}

test "with the uploads' names ticked, the others change nothing but the ledger" (
  first: Server,
  rest: Fleet,
  others: Others,
) {
  fleet = [first] + rest
  plain = intake_of(paste_of(scrapes_of(fleet)))
  paste = read_paste(paste_of(with_others(fleet, others)))
  mixed = with_uploads_ticked(paste)

  stretch = usual_stretch(plain.sources)
  expect usual_stretch(mixed.sources) == stretch
  expect combine(mixed.series(), stretch.window(), buckets => every_edge(buckets))
    == combine(plain.series(), stretch.window(), buckets => every_edge(buckets))
  expect caveats(mixed, stretch) == caveats(plain, stretch)
}

fn with_uploads_ticked(paste: Paste) -> Intake {
  take_in(paste, AllChoices {}, Map.of(paste.metrics, name => (name, name.starts_with("upload"))))
}

test "ticking the others too moves their counts out of that heading, and loses none" (
  first: Server,
  rest: Fleet,
  others: Others,
) {
  fleet = [first] + rest
  scrapes = with_others(fleet, others)
  paste = read_paste(paste_of(scrapes))
  mixed = with_uploads_ticked(paste)
  all = take_in(paste, AllChoices {}, Map.of(paste.metrics, name => (name, true)))
  expect steps_in(mixed).sum(step => step.total())
    == fleet.sum(server => server.intervals.sum(it => it.uploads.size))
  expect pipeline_outcome(mixed)
    == plain_outcome(scrapes, paste.metrics.filter(name => name.starts_with("upload")))
  expect pipeline_outcome(all) == plain_outcome(scrapes, paste.metrics)
  (before, after) = (steps_in(mixed) + mixed.unticked, steps_in(all))
  expect after.map(step => step.to).sorted() == before.map(step => step.to).sorted()

  // Once it's ticked, a histogram can show a restart, or be too busy for the uploads to. The plain
  // rules say what that does to the sum. With no fall, it does nothing.
  if others.all(other => other.counts.map(it => it.0 + it.1).is_sorted())
      and not steps_in(mixed).any(step => step.kind is :restart | :new_edges) {
    expect after.sum(step => step.total()) == before.sum(step => step.total())
  }
}

// A scrape of one of the fleet's servers that has only an unticked name, some time after its first.
data Lone { server: Minute, delay: u8, counts: (Millis, Millis) }

fn with_lone_scrapes(fleet: [Server], lones: [Lone]) -> List<Scraped> {
  var all = with_others(fleet, [])
  for lone in lones {
    server = fleet.get(lone.server) else continue
    at = server.scraped_at(0) + lone.delay
    all.push(other_on(fleet, lone.server, at, "lone_bytes", lone.counts))
  }

  all.sorted_by(it => it.at / 60)
}

test "a scrape with only unticked names can only move the start of a new histogram's first step" (
  first: Server,
  rest: Fleet,
  lones: List<Lone>,
) {
  fleet = [first] + rest
  plain = intake_of(paste_of(scrapes_of(fleet)))
  paste = read_paste(paste_of(with_lone_scrapes(fleet, lones)))
  mixed = with_uploads_ticked(paste)
  expect accepted(mixed, all_along) == buckets_of(placed_inside(fleet, all_along))

  var expected = plain.series()
  for i, source in plain.sources {
    edit step = expected[i].steps[0]
    if step.kind == :appeared and source.id.number == 0 {
      from = mixed.sources[i].series.steps[0].from
      expect from is some(moved) and step.from is some(was) and was <= moved < step.to
      step.from = from
    }
  }

  expect mixed.series() == expected
}

fn steps_in(intake: Intake) -> List<Step> { intake.series().flat_map(series => series.steps) }

// The first server's pages are as it serves them, with nothing to say whose they are.
fn paste_with_raw_pages(first: Server, rest: [Server]) -> (List<Server>, Text) {
  fleet = [Server { ..first, naming: :server_line, joins: 0 }] + rest.list()
  (fleet, paste_of(scrapes_of(fleet)).replace("server web-0", "server"))
}

test "nothing but uploads is accepted from a raw page" (
  first: Server,
  rest: Fleet,
  others: Others,
) {
  (fleet, uploads) = paste_with_raw_pages(first, rest)
  var text = uploads
  for i, other in others {
    for minute, counts in other.counts.first_items(3) {
      (at, labels) = ((other.since + minute) * 60, "kind=\"{other.server}\",")
      text.add(paste_of([other_histogram("server", labels, at, "other{i}_bytes", counts)]))
    }
  }

  expect accepted(intake_of(text), all_along).size <= placed_inside(fleet, all_along).size
}

test "a raw page's uploads are all accepted, or else there's a warning" (
  first: Server,
  rest: Fleet,
) {
  (fleet, text) = paste_with_raw_pages(first, rest)
  paste = read_paste(text)
  intake = take_in(paste, AllChoices {}, Map.of(paste.metrics, name => (name, true)))
  is_warned =
    caveats(intake, usual_stretch(intake.sources)).any(it => it.text.contains("taken for a server"))

  expect is_warned or accepted(intake, all_along) == buckets_of(placed_inside(fleet, all_along))
  expect is_warned == (intake.servers.size > fleet.size)
}

test "the usual window has no old uploads, and leaves out no others without a word" (fleet: Fleet) {
  scrapes = scrapes_of(fleet)
  intake = intake_of(paste_of(scrapes))
  stretch = usual_stretch(intake.sources)
  taken = tally(intake.series(), stretch.window(), :accepted)
  expect questions_only_the_doubtful(intake, fleet)
  said =
    caveats(intake, stretch).filter(it => it.concern != :possible_slip).map(it => it.text).join(" ")

  // With nothing to take a difference from, the totals are all that there is.
  if fleet.all(server => server.intervals.size == 1) {
    expect taken == fleet.sum(server => server.intervals[0].uploads.size) and said == ""
    return
  }

  expect taken == placed_inside(fleet, all_along).size
  opens = scrapes.map(it => it.at).min() else panic("one has two scrapes")
  for id, server in fleet {
    if not is_late(server, opens) { continue }
    (at, count) = (clock(server.scraped_at(0)), server.intervals[0].uploads.size)
    shown = if scrapes.all(it => it.at % 60 == 0) { at[..5] } else { at[..] }
    expect said.contains(
      "{intake.servers[position_of(fleet, id)]} at {shown} ({count.with_commas()} upload"
    )
  }

  expect said.is_empty() == not fleet.any(server => is_late(server, opens))
}

fn is_late(server: Server, opens: Int) -> Bool {
  server.scraped_at(0) > opens and not server.intervals[0].uploads.is_empty()
}

// Servers are listed as they first appear in the paste.
fn position_of(fleet: [Server], id: Int) -> Int {
  fleet[..id].count(it => it.joins <= fleet[id].joins)
    + fleet[id..].count(it => it.joins < fleet[id].joins)
}
