// Each choice stays with its own histogram, however the paste is edited.
import json
import test_tabs { BrowserTab, open_tab, wait }

import ../old_work { brought_up_to_date }
import ../reading/paste { read_paste }
import ../stages/cards { AllChoices, CardId, Choices }
import ../stages/grouping { Groups, Picked }
import ../stages/intake { Intake, take_in }
import ../work { Work }
import ./helpers/answer_helpers { edited, intake_of }
import ./helpers/csv_helpers { big_csv, exact_csv, slow_csv, small_csv }
import ./helpers/group_helpers { open_grouped, rows }
import ./helpers/page_helpers {
  ledger, open_with, open_with_one_target, outcome, paste_over, shown,
}
import ./helpers/scrape_helpers { histogram, scrape_at, web_1, web_2, whole_pages }
import ./simulated/fleet_helpers { Fleet, Others, Server, paste_of, scrapes_of, with_others }

fn switched_off(tab: BrowserTab) -> Text {
  entries = ledger(tab)
  entries[(entries.find("On servers that are switched off") else return "none") + 1]
}

test "deleting a CSV that's switched off doesn't switch off the next" with test_tabs {
  set_time_limit(120s)
  tab = open_with_one_target(small_csv + slow_csv + big_csv)
  tab.click("Include server 1")
  expect outcome(tab) == "11,000 | Missed" and switched_off(tab) == "500"
  paste_over(tab, slow_csv + big_csv)
  expect outcome(tab) == "11,000 | Missed" and switched_off(tab) == "none"
}

test "a CSV stays off when another is pasted above it, and when a count is corrected"
    with test_tabs {
  set_time_limit(120s)
  tab = open_with_one_target(small_csv + slow_csv + big_csv)
  tab.click("Include server 1")
  paste_over(tab, exact_csv(100, 50, 50) + small_csv + slow_csv + big_csv)
  expect outcome(tab) == "11,200 | Missed" and switched_off(tab) == "500"
  paste_over(tab, exact_csv(100, 50, 50) + exact_csv(501, 0, 0) + slow_csv + big_csv)
  expect outcome(tab) == "11,200 | Missed" and switched_off(tab) == "501"
  wait(1s)
  tab.reload()
  expect outcome(tab) == "11,200 | Missed" and switched_off(tab) == "501"
}

test "the CSV that's shown alone and the baseline stay the same, or have no uploads once they're gone"
    with test_tabs {
  set_time_limit(120s)
  tab = open_grouped(small_csv + slow_csv + big_csv, "Server")
  tab.click("Use as baseline: server 2")
  tab.click("Show alone: server 2")
  paste_over(tab, slow_csv + big_csv)
  expect outcome(tab) == "1,000 | Missed" and shown(tab, ".shown b") == ["Showing only “server 1”"]
  expect rows(tab)[0] == "server 1 | 1,000 from 1 server | over 3 s | Baseline | Missed"
  paste_over(tab, big_csv)
  expect tab.is_visible("No uploads in this group")
  expect shown(tab, ".shown b") == ["Showing only “server 1 (gone)”"]
}

test "an unnamed table keeps its unit under a new CSV, but not once it has a name" with test_tabs {
  set_time_limit(120s)
  table = "edges 1 3 inf\n80 10 10\n"
  tab = open_with_one_target(table)
  expect outcome(tab) == "100 | Missed" and tab.is_visible("1 guess to check")
  expect shown(tab, ".finding.guess option:checked") == ["In seconds"]
  tab.type("Unit of server 1", "In milliseconds")
  expect outcome(tab) == "100 | Can't tell"
  paste_over(tab, small_csv + table)
  expect outcome(tab) == "600 | Can't tell" and tab.is_visible("Nothing to check")
  paste_over(tab, "{small_csv}server eu\n{table}")
  expect outcome(tab) == "600 | Missed" and tab.is_visible("1 guess to check")
}

test "a histogram stays switched off when an unticked name joins it" with test_tabs {
  set_time_limit(120s)
  tab = open_tab("/")
  uploads = scrape_at("13:55", [histogram(web_1, "0 0 0"), histogram(web_2, "0 0 0")])
    + scrape_at("14:05", [histogram(web_2, "7 7 7")])
  paste_over(tab, uploads)
  tab.click("Include web-1")
  paste_over(tab, uploads + whole_pages())
  tab.click("upload_seconds")
  expect ledger(tab)[..2] == ["Accepted", "7"]
}

test "a release that's rolled back has its own choices" {
  text = "server a\nedges 1s\n0:00 5 1\nedges 2s\n0:01 4 0\nedges 1s\n0:02 3 0"
  first = intake_of(text).sources[0].id
  intake = intake_of(text, choices: Map.of_pairs([(first, Choices { is_included: false })]))
  expect intake.series().map(series => series.is_included) == [false, true, true]
}

test "a choice isn't carried over to other edges" with test_tabs {
  vague = "server a\nedges 1 5\n0:00 1 2 3\n0:01 11 22 33"
  tab = open_with(vague)
  tab.type("Unit of a", "In milliseconds")
  tab.type("Snapshots", vague.replace("1 5", "1 6"))
  expect shown(tab, ".headline mark") == ["over 6 s"]
}

// The positions of the cards that are off, if the one at `at` was switched off in the first text.
fn off_after(at: Int, texts: [Text]) -> List<Int> {
  var work = Work { text: texts[0] }
  id = copy work.intake().sources[at].id
  work.choices.by_card[id] = Choices { is_included: false }
  for text in texts[1..] { work = edited(work, text) }
  series = work.intake().series()
  List.filled_by(series.size, i => i).filter(i => not series[i].is_included)
}

test "one edit can add, take out and correct" {
  corrected = exact_csv(501, 0, 0)
  expect off_after(0, [small_csv + slow_csv, exact_csv(100, 50, 50) + corrected]) == [1]
  expect off_after(0, [small_csv + slow_csv, slow_csv + small_csv]) == [1]
  expect off_after(1, [(slow_csv + small_csv).replace("\n", "\r\n"), corrected]) == [0]
}

test "another CSV doesn't get the choice, whether it's pasted over it, after it or later" {
  similar = exact_csv(700, 0, 0)
  expect off_after(0, [small_csv + slow_csv, exact_csv(9000, 1000, 0) + slow_csv]) == []
  expect off_after(0, [small_csv + slow_csv, slow_csv + similar]) == []
  expect off_after(0, [small_csv + slow_csv, slow_csv, similar + slow_csv]) == []
  expect off_after(0, [small_csv + similar, similar, small_csv]) == []
}

test "where there's no telling which it was, the choice is dropped" {
  expect off_after(each(0, 1), [small_csv + small_csv, small_csv, small_csv + slow_csv + small_csv])
    == []
  expect off_after(0, [small_csv, small_csv + small_csv, small_csv]) == []
  expect off_after(0, [small_csv, exact_csv(501, 0, 0) + exact_csv(502, 0, 0)]) == []
  expect off_after(0, [small_csv + exact_csv(700, 0, 0), exact_csv(701, 0, 0)]) == []
}

test "CSVs with the same counts are told apart by what's around them" {
  expect off_after(1, [small_csv + small_csv, slow_csv + small_csv + small_csv]) == [2]
  expect off_after(1, [small_csv + small_csv, "# Top\n{small_csv}{small_csv}# End"]) == [1]
  expect off_after(1, [small_csv + small_csv, small_csv + exact_csv(501, 0, 0)]) == [1]
  expect off_after(2, [small_csv + slow_csv + small_csv, slow_csv + small_csv]) == [1]
  expect off_after(0, [small_csv + slow_csv + small_csv, slow_csv + small_csv]) == []
  expect off_after(1, ["# eu\n{small_csv}# us\n{small_csv}", "# us\n{small_csv}"]) == [0]
}

fn table_of(rows: Str) -> Text { "edges ms 1000 inf\n{rows.replace(", ", "\n")}\n" }

test "a table keeps its choice as rows come and go, but idle rows don't make it the same table" {
  first = table_of("14:00 9 1, 14:05 8 2, 14:10 7 1")
  expect off_after(0, [first, slow_csv + table_of("14:05 8 2, 14:10 7 1, 14:15 9 3")]) == [1]
  expect off_after(0, [first, table_of("14:00 9 1, 14:05 6 3, 14:10 7 1")]) == [0]
  expect off_after(0, [first, table_of("14:00 9 1, 14:05 6 3, 14:10 5 2")]) == []

  idle = "14:00 0 0, 14:05 0 0"
  expect off_after(0, [table_of("{idle}, 14:10 7 1"), table_of("{idle}, 14:10 5 2")]) == []
}

test "tables that change places keep their choices, though one begins like the other" {
  first = table_of("14:00 9 1")
  other = each(table_of("14:00 9 1, 14:05 8 2"), first.replace("1000", "500"))
  expect off_after(0, [first + other, other + first]) == [1]
}

test "a line break that's lost between two tables, and put back, leaves each its own choice" {
  at = each(0, 1)
  (upper, lower) = (table_of(each("14:00 9 1", "14:00 0 0, 14:05 8 2, 14:10 7 1")), table_of("5 2"))
  expect off_after(at, [upper + lower, upper.trim() + lower, upper + lower]) == [at]
}

test "a label's value isn't taken for an unnamed table's name" {
  picked = Picked { id: "server 1", name: "server 1" }
  work = Work { text: small_csv, grouping: :label("host"), shown: picked }
  expect edited(work, slow_csv + small_csv).shown == picked
}

// Histograms are added, corrected and taken out, at once or a little at a time, among choices.
type Form = csv | one_row | three_rows

// No two have the same `serial`. `fast` is the count that gets corrected.
data Block { serial: Int, form: Form, fast: Int, is_off: Bool = false }

fn Block.write(self) -> Text {
  own = 20 + @serial
  match @form {
    :csv => exact_csv(@fast, own, 0)
    :one_row => "edges ms 1000 3000 inf\n{@fast} {own} 0\n"
    :three_rows =>
      "edges ms 1000 3000 inf\n14:00 0 0 0\n14:05 {@fast} {own} 0\n14:10 9999 {own} 0\n"
  }
}

type Pace = at_once | by_lines | by_keys
type Direction = forward | backward

type Act =
  | add(at: u8, form: Form, pace: Pace)
  | take_out(at: u8, pace: Pace, direction: Direction)
  | correct(at: u8, is_typed: Bool)
  | cut_and_paste(from: u8, to: u8)
  | switch(at: u8)
  | show_alone(at: u8)
  | pick_baseline(at: u8)
  | reload

type Acts = List<Act> where it.size <= 8

// The places in `text` at which a step ends.
fn Pace.stops(self, text: Str) -> List<Int> {
  List.filled_by(text.size + 1, at => at).filter(at => match self {
    :at_once => at == 0 or at == text.size
    :by_lines => at == 0 or text[at - 1] == '\n'
    :by_keys => true
  })
}

// `shown` and `baseline` are serials.
data Truth { blocks: List<Block> = [], made: Int = 0, shown: Int? = none, baseline: Int? = none }

fn text_of(blocks: [Block]) -> Text { blocks.map(block => block.write()).join("") }

// It puts each of `stages` in turn between the blocks above and those below.
fn go_through(edit work: Work, above: [Block], stages: [Text], below: [Block]) {
  for stage in stages { work = edited(work, text_of(above) + stage + text_of(below)) }
}

fn Truth.add(edit self, edit work: Work, at: Int, form: Form, pace: Pace) {
  @made += 1
  block = Block { serial: @made, form, fast: 500 + @made * 10 }
  text = block.write()
  go_through(
    edit work,
    @blocks[..at],
    pace.stops(text).map(end => Text(text[..end])),
    @blocks[at..],
  )
  @blocks.insert(at, block)
}

fn Truth.act(edit self, edit work: Work, act: Act) {
  size = @blocks.size
  match act {
    :add(at, form, pace) => @add(edit work, Int(at) % (size + 1), form, pace)
    :reload => work = brought_up_to_date(json.decode<Work>(json.encode(work)))
    _ if size == 0 => {}
    :take_out(pick, pace, direction) => {
      at = Int(pick) % size
      text = @blocks.remove(at).write()
      stages = match direction {
        :forward => pace.stops(text).map(start => Text(text[start..]))
        :backward => pace.stops(text).reversed().map(end => Text(text[..end]))
      }

      go_through(edit work, @blocks[..at], stages, @blocks[at..])
    }
    :correct(pick, is_typed) => {
      at = Int(pick) % size
      (text, was) = (@blocks[at].write(), "{@blocks[at].fast}")
      @blocks[at].fast += 1
      now = "{@blocks[at].fast}"

      // Each cell is emptied, and then typed again.
      var stages = List<Text>(), so_far = copy text
      while is_typed and so_far.cut_text(was) is (before, some(after)) {
        for end in 0..=now.size { stages.push("{before}{now[..end]}{after}") }
        so_far = "{before}{now}{after}"
      }

      go_through(edit work, @blocks[..at], stages + [@blocks[at].write()], @blocks[at + 1..])
    }
    :cut_and_paste(from, to) => {
      block = @blocks.remove(Int(from) % size)
      work = edited(work, text_of(@blocks))
      @blocks.insert(Int(to) % size, block)
      work = edited(work, text_of(@blocks))
    }
    :switch(pick) => {
      edit block = @blocks[Int(pick) % size]
      block.is_off = not block.is_off
      id = copy work.intake().sources[Int(pick) % size].id
      work.choices.by_card[id] = Choices { is_included: not block.is_off }
    }
    :show_alone(pick) => {
      @shown = @blocks[Int(pick) % size].serial
      work.shown = Groups(work.intake(), :server).all[Int(pick) % size].picked()
    }
    :pick_baseline(pick) => {
      @baseline = @blocks[Int(pick) % size].serial
      work.baseline = Groups(work.intake(), :server).all[Int(pick) % size].picked()
    }
  }
}

test "each choice stays with its own unnamed table or CSV, and never passes to another" (
  forms: (Form, Form, Form),
  first: u8,
  acts: Acts,
) {
  var work = Work { grouping: :server }, truth = Truth {}
  for form in [forms.0, forms.1, forms.2] { truth.add(edit work, 0, form, :at_once) }
  for act in [Act.switch(first)] + acts {
    truth.act(edit work, act)
    intake = work.intake()
    expect intake.series().map(it => it.is_included) == truth.blocks.map(it => not it.is_off)

    groups = Groups(intake, :server, baseline: work.baseline, shown: work.shown)
    for (group, serial) in [(groups.shown, truth.shown), (groups.baseline, truth.baseline)] {
      member = if group is some(at) { groups.all[at].members.first().map(it => it) } else { none }
      expect member == truth.blocks.find_where(it => it.serial == serial)
    }
  }
}

type Minute = Int where 0 <= it <= 6
type Release = Int where 1 <= it <= 2

// One named server, whose edges change with its release.
fn releases_at(minutes: [Int], releases: Map<Minute, Release>, is_scraped: Bool) -> Text {
  minutes
    .map(minute => {
      (edge, counts) = (releases.get(minute) else 1, "{minute + 1} ".repeat(3))
      if is_scraped {
        scrape_at("0:0{minute}", [histogram(web_1, counts).replace(`le="1"`, "le=\"{edge}\"")])
      } else {
        "server web-1\nle s {edge} 3\n0:0{minute} {counts}\n"
      }
    })
    .join("")
}

test "a named server's choice stays with its snapshots, when earlier ones come or go" (
  releases: Map<Minute, Release>,
  is_scraped: Bool,
  starts: (Minute, Minute),
  pick: u8,
) {
  [before, after] = [starts.0, starts.1].map(start => {
    releases_at(List.filled_by(7 - start, i => start + i), releases, is_scraped)
  }) else never

  var work = Work { text: before }
  cards = work.intake().sources
  chosen = cards[Int(pick) % cards.size]
  work.choices.by_card[chosen.id] = Choices { is_included: false }
  for card in edited(work, after).intake().sources {
    expect card.series.is_included == not card.landmarks.any(it => chosen.landmarks.has(it))
  }
}

test "each choice stays with its own histogram when others are pasted in" (
  first: Server,
  rest: Fleet,
  others: Others,
  switches: u64,
) {
  // A table after the first server's scrapes may be one history with them.
  fleet = [first] + rest
  tables = "server web-0\nle 1s\n0:30 2 2\n"
  bare = scrapes_of(fleet).filter(it => it.labels.contains("\"ok\""))
  plain = read_paste(paste_of(bare).replace(`status="ok",`, "") + tables)
  ticks = Map.of(plain.metrics, name => (name, true))
  var choices = Map<CardId, Choices>()
  for i, source in take_in(plain, AllChoices {}, ticks).sources {
    choices[source.id] = Choices { is_included: (switches >> (i % 64)) & 1 == 1 }
  }

  added = with_others(fleet, others).filter(it => not it.metric.starts_with("upload"))
  mixed = read_paste(paste_of(bare + added).replace(`status="ok",`, "") + tables)
  expect switched_on(take_in(mixed, AllChoices { by_card: choices }, ticks))
    == switched_on(take_in(plain, AllChoices { by_card: choices }, ticks))
}

fn switched_on(intake: Intake) -> List<(Text, Int)> {
  included = intake.sources.filter(source => source.series.is_included)
  included.flat_map(it => it.series.steps.map(step => (Text(it.metric else ""), step.to))).sorted()
}
