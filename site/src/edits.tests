// Histograms are added, corrected and taken out, at once or a little at a time, among choices.
import json

import ./stages/grouping { Groups }
import ./tests/helpers/answer_helpers { edited }
import ./tests/helpers/csv_helpers { exact_csv }
import ./tests/helpers/scrape_helpers { histogram, scrape_at, web_1 }

type Form = csv | one_row | three_rows

// No two have the same `serial`. `fast` is the count that gets corrected.
data Block { serial: Int, form: Form, fast: Int, is_off: Bool = false }

fn Block.write(self) -> Text {
  own = 20 + @serial
  match @form {
    :csv => exact_csv(@fast, own, 0)
    :one_row => "edges ms 1000 3000 inf\n{@fast} {own} 0\n"
    :three_rows =>
      "edges ms 1000 3000 inf\n14:00 0 0 0\n14:05 {@fast} {own} 0\n14:10 9999 {own} 0\n"
  }
}

type Pace = at_once | by_lines | by_keys
type Direction = forward | backward

type Act =
  | add(at: u8, form: Form, pace: Pace)
  | take_out(at: u8, pace: Pace, direction: Direction)
  | correct(at: u8, is_typed: Bool)
  | cut_and_paste(from: u8, to: u8)
  | switch(at: u8)
  | show_alone(at: u8)
  | pick_baseline(at: u8)
  | reload

type Acts = List<Act> where it.size <= 8

// The places in `text` at which a step ends.
fn Pace.stops(self, text: Str) -> List<Int> {
  List.filled_by(text.size + 1, at => at).filter(at => match self {
    :at_once => at == 0 or at == text.size
    :by_lines => at == 0 or text[at - 1] == '\n'
    :by_keys => true
  })
}

// `shown` and `baseline` are serials.
data Truth { blocks: List<Block> = [], made: Int = 0, shown: Int? = none, baseline: Int? = none }

fn text_of(blocks: [Block]) -> Text { blocks.map(block => block.write()).join("") }

// It puts each of `stages` in turn between the blocks above and those below.
fn go_through(edit work: Work, above: [Block], stages: [Text], below: [Block]) {
  for stage in stages { work = edited(work, text_of(above) + stage + text_of(below)) }
}

fn Truth.add(edit self, edit work: Work, at: Int, form: Form, pace: Pace) {
  @made += 1
  block = Block { serial: @made, form, fast: 500 + @made * 10 }
  text = block.write()
  go_through(
    edit work,
    @blocks[..at],
    pace.stops(text).map(end => Text(text[..end])),
    @blocks[at..],
  )
  @blocks.insert(at, block)
}

fn Truth.act(edit self, edit work: Work, act: Act) {
  size = @blocks.size
  match act {
    :add(at, form, pace) => @add(edit work, Int(at) % (size + 1), form, pace)
    :reload => work = json.decode<Work>(json.encode(work)).brought_up_to_date()
    _ if size == 0 => {}
    :take_out(pick, pace, direction) => {
      at = Int(pick) % size
      text = @blocks.remove(at).write()
      stages = match direction {
        :forward => pace.stops(text).map(start => Text(text[start..]))
        :backward => pace.stops(text).reversed().map(end => Text(text[..end]))
      }

      go_through(edit work, @blocks[..at], stages, @blocks[at..])
    }
    :correct(pick, is_typed) => {
      at = Int(pick) % size
      (text, was) = (@blocks[at].write(), "{@blocks[at].fast}")
      @blocks[at].fast += 1
      now = "{@blocks[at].fast}"

      // Each cell is emptied, and then typed again.
      var stages = List<Text>(), so_far = copy text
      while is_typed and so_far.cut_text(was) is (before, some(after)) {
        for end in 0..=now.size { stages.push("{before}{now[..end]}{after}") }
        so_far = "{before}{now}{after}"
      }

      go_through(edit work, @blocks[..at], stages + [@blocks[at].write()], @blocks[at + 1..])
    }
    :cut_and_paste(from, to) => {
      block = @blocks.remove(Int(from) % size)
      work = edited(work, text_of(@blocks))
      @blocks.insert(Int(to) % size, block)
      work = edited(work, text_of(@blocks))
    }
    :switch(pick) => {
      edit block = @blocks[Int(pick) % size]
      block.is_off = not block.is_off
      id = copy work.intake().sources[Int(pick) % size].id
      work.choices[id] = Choices { is_included: not block.is_off }
    }
    :show_alone(pick) => {
      @shown = @blocks[Int(pick) % size].serial
      work.shown = Groups(work.intake(), :server).all[Int(pick) % size].picked()
    }
    :pick_baseline(pick) => {
      @baseline = @blocks[Int(pick) % size].serial
      work.baseline = Groups(work.intake(), :server).all[Int(pick) % size].picked()
    }
  }
}

test "each choice stays with its own unnamed table or CSV, and never passes to another" (
  forms: (Form, Form, Form),
  first: u8,
  acts: Acts,
) {
  var work = Work { grouping: :server }, truth = Truth {}
  for form in [forms.0, forms.1, forms.2] { truth.add(edit work, 0, form, :at_once) }
  for act in [Act.switch(first)] + acts {
    truth.act(edit work, act)
    intake = work.intake()
    expect intake.series().map(it => it.is_included) == truth.blocks.map(it => not it.is_off)

    groups = Groups(intake, :server, baseline: work.baseline, shown: work.shown)
    for (group, serial) in [(groups.shown, truth.shown), (groups.baseline, truth.baseline)] {
      member = if group is some(at) { groups.all[at].members.first().map(it => it) } else { none }
      expect member == truth.blocks.find_where(it => it.serial == serial)
    }
  }
}

type Minute = Int where 0 <= it <= 6
type Release = Int where 1 <= it <= 2

// One named server, whose edges change with its release.
fn releases_at(minutes: [Int], releases: Map<Minute, Release>, is_scraped: Bool) -> Text {
  minutes
    .map(minute => {
      (edge, counts) = (releases.get(minute) else 1, "{minute + 1} ".repeat(3))
      if is_scraped {
        scrape_at("0:0{minute}", [histogram(web_1, counts).replace(`le="1"`, "le=\"{edge}\"")])
      } else {
        "server web-1\nle s {edge} 3\n0:0{minute} {counts}\n"
      }
    })
    .join("")
}

test "a named server's choice stays with its snapshots, when earlier ones come or go" (
  releases: Map<Minute, Release>,
  is_scraped: Bool,
  starts: (Minute, Minute),
  pick: u8,
) {
  [before, after] = [starts.0, starts.1].map(start => {
    releases_at(List.filled_by(7 - start, i => start + i), releases, is_scraped)
  }) else never

  var work = Work { text: before }
  cards = work.intake().sources
  chosen = cards[Int(pick) % cards.size]
  work.choices[chosen.id] = Choices { is_included: false }
  for card in edited(work, after).intake().sources {
    expect card.series.is_included == not card.sums.any(sum => chosen.sums.has(sum))
  }
}

const small = exact_csv(500, 0, 0)
const slow = exact_csv(600, 100, 300)

// The positions of the cards that are off, if the one at `at` was switched off in the first text.
fn off_after(at: Int, texts: [Text]) -> List<Int> {
  var work = Work { text: texts[0] }
  id = copy work.intake().sources[at].id
  work.choices[id] = Choices { is_included: false }
  for text in texts[1..] { work = edited(work, text) }
  series = work.intake().series()
  List.filled_by(series.size, i => i).filter(i => not series[i].is_included)
}

test "one edit can add, take out and correct" {
  corrected = exact_csv(501, 0, 0)
  expect off_after(0, [small + slow, exact_csv(100, 50, 50) + corrected]) == [1]
  expect off_after(0, [small + slow, slow + small]) == [1]
  expect off_after(1, [(slow + small).replace("\n", "\r\n"), corrected]) == [0]
}

test "another CSV doesn't get the choice, whether it's pasted over it, after it or later" {
  similar = exact_csv(700, 0, 0)
  expect off_after(0, [small + slow, exact_csv(9000, 1000, 0) + slow]) == []
  expect off_after(0, [small + slow, slow + similar]) == []
  expect off_after(0, [small + slow, slow, similar + slow]) == []
  expect off_after(0, [small + similar, similar, small]) == []
}

test "where there's no telling which it was, the choice is dropped" {
  expect off_after(each(0, 1), [small + small, small, small + slow + small]) == []
  expect off_after(0, [small, small + small, small]) == []
  expect off_after(0, [small, exact_csv(501, 0, 0) + exact_csv(502, 0, 0)]) == []
  expect off_after(0, [small + exact_csv(700, 0, 0), exact_csv(701, 0, 0)]) == []
}

test "CSVs with the same counts are told apart by what's around them" {
  expect off_after(1, [small + small, slow + small + small]) == [2]
  expect off_after(1, [small + small, "# Top\n{small}{small}# End"]) == [1]
  expect off_after(1, [small + small, small + exact_csv(501, 0, 0)]) == [1]
  expect off_after(2, [small + slow + small, slow + small]) == [1]
  expect off_after(0, [small + slow + small, slow + small]) == []
  expect off_after(1, ["# eu\n{small}# us\n{small}", "# us\n{small}"]) == [0]
}

fn table_of(rows: Str) -> Text { "edges ms 1000 inf\n{rows.replace(", ", "\n")}\n" }

test "a table keeps its choice as rows come and go, but idle rows don't make it the same table" {
  first = table_of("14:00 9 1, 14:05 8 2, 14:10 7 1")
  expect off_after(0, [first, slow + table_of("14:05 8 2, 14:10 7 1, 14:15 9 3")]) == [1]
  expect off_after(0, [first, table_of("14:00 9 1, 14:05 6 3, 14:10 7 1")]) == [0]
  expect off_after(0, [first, table_of("14:00 9 1, 14:05 6 3, 14:10 5 2")]) == []

  idle = "14:00 0 0, 14:05 0 0"
  expect off_after(0, [table_of("{idle}, 14:10 7 1"), table_of("{idle}, 14:10 5 2")]) == []
}

test "tables that change places keep their choices, though one begins like the other" {
  first = table_of("14:00 9 1")
  other = each(table_of("14:00 9 1, 14:05 8 2"), first.replace("1000", "500"))
  expect off_after(0, [first + other, other + first]) == [1]
}

test "a line break that's lost between two tables, and put back, leaves each its own choice" {
  at = each(0, 1)
  (upper, lower) = (table_of(each("14:00 9 1", "14:00 0 0, 14:05 8 2, 14:10 7 1")), table_of("5 2"))
  expect off_after(at, [upper + lower, upper.trim() + lower, upper + lower]) == [at]
}

test "choices that earlier versions saved are kept, and pass to no other" {
  off = Choices { is_included: false }
  key = each("server 1/0/1000 3000", "#table server 1/0/1000 3000")
  work = Work { text: small, choices: Map.of_pairs([(key, off), (key.replace("r 1", "r 3"), off)]) }
  expect edited(work, slow + small + slow).intake().series().map(it => it.is_included)
    == [true, false, true]
}

test "a label's value isn't taken for an unnamed table's name" {
  picked = Picked { id: "server 1", name: "server 1" }
  work = Work { text: small, grouping: :label("host"), shown: picked }
  expect edited(work, slow + small).shown == picked
}
