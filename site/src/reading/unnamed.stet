// A table or CSV that has no name, and how it's found again after an edit, which may have changed
// its number or its counts.
import codec
import sha256

import ./words { split_words }

// It runs from line `first` to line `last`, counting from 0. Its heading and rows are its lines,
// whether or not they could be read.
pub type Unnamed {
  pub readonly title: Text,
  first: Int,
  last: Int,
  is_csv: Bool,
  heading: Text,
  rows: List<Text> = [],
  pub has_uploads: Bool = false,
}

// Its title has its number, which follows on from the `earlier` ones. `line` counts from 1.
pub fn Unnamed.new(earlier: [Unnamed], heading: Str, line: Int, is_csv: Bool) -> Unnamed {
  title = "server {earlier.size + 1}"
  Unnamed { title, first: line - 1, last: line - 1, is_csv, heading }
}

pub fn Unnamed.add_row(edit self, row: Str, line: Int) {
  @rows.push(row)
  @last = line - 1
}

// Spacing and comments make no difference to which table it is.
fn Unnamed.with_just_words(self) -> Unnamed {
  Unnamed { ..self, heading: words_in(@heading), rows: @rows.map(row => words_in(row)) }
}

fn words_in(line: Str) -> Text { split_words(line.cut('#').0).join(" ") }

// No server's name has a "#".
const gone = "#gone "

pub fn is_gone(name: Str) -> Bool { name.starts_with(gone) }

// What it goes by while it's out of the paste.
fn Unnamed.name_when_gone(self) -> Text { gone + codec.hex(sha256.sha256(@rows.join("\n"))) }

// Whether one could be the other with rows added or taken out, or with counts corrected.
fn Unnamed.resembles(self, other: Unnamed) -> Bool {
  if @is_csv != other.is_csv or @rows.is_empty() or other.rows.is_empty() { return false }
  (own, others) = differing(@rows, other.rows)
  if own.is_empty() or others.is_empty() { return true }
  if own is [row] and others is [other_row] {
    // A CSV's row has its count three times.
    (all_words, all_other_words) = (split_words(row), split_words(other_row))
    (words, other_words) = differing(all_words, all_other_words)
    if max(words.size, other_words.size) <= (if @is_csv { 3 } else { 1 }) { return true }
  }

  // Any two servers can have the same idle rows, and any two CSVs many of them.
  (busy, other_busy) = (@rows.filter(is_busy), Set.of(other.rows.filter(is_busy)))
  not @is_csv and busy.count(row => other_busy.has(row)) * 2 > min(busy.size, other_busy.size)
}

fn is_busy(row: Text) -> Bool {
  split_words(row).any(word => (word.to_float() else 0.0) > 0.0)
}

// What's left of each without what they both begin and end with.
fn differing<T: Equal>(a: [T], b: [T]) -> ([T], [T]) {
  start = a.common_prefix(b).size
  end = a[start..].common_suffix(b[start..]).size
  (a[start..a.size - end], b[start..b.size - end])
}

// The unnamed tables before and after one edit. The maps and lists hold their positions.
pub type Edit {
  before: List<Unnamed>,
  after: List<Unnamed>,
  // Where a heading is surely the same line, its table after the edit, and its table before.
  heading_after: Map<Int, Int> = Map(),
  heading_before: Map<Int, Int> = Map(),
  // These are found for certain, and are kept by their positions before.
  found: Map<Int, Int> = Map(),
  // The others, each with the position after of the last table above it that was found.
  changed_before: Map<Int, Int> = Map(),
  changed_after: Map<Int, Int> = Map(),
}

pub fn Edit.new(old_text: Str, before: [Unnamed], new_text: Str, after: [Unnamed]) -> Edit {
  var change = Edit {
    before: before.map(it => it.with_just_words()),
    after: after.map(it => it.with_just_words()),
  }

  above = change.find_by_place(old_text.lines(), new_text.lines())
  change.find_by_words()
  change.find_by_first_rows(above)
  change.note_changed()
  change
}

// Lines above and below the edit are the same lines. Among repeats, it could have been made in
// several places, so that only goes for those that are outside them all. It returns how many are
// above.
fn Edit.find_by_place(edit self, was: [Str], now: [Str]) -> Int {
  (start, end) = (was.common_prefix(now).size, was.common_suffix(now).size)
  fewest = min(was.size, now.size)
  (above, below) = (min(start, fewest - end), min(end, fewest - start))
  by_line = Map.of_pairs(List.filled_by(@after.size, at => (@after[at].first, at)))
  for from, table in @before {
    if above <= table.first < was.size - below { continue }
    line = if table.first < above { table.first } else { table.first + now.size - was.size }
    to = by_line.get(line) else continue
    @heading_after[from] = to
    @heading_before[to] = from
    if table.rows == @after[to].rows { @found[from] = to }
  }

  above
}

// Tables that are written alike are taken in order, unless there are now more or fewer of them.
fn Edit.find_by_words(edit self) {
  others = by_words(@after, Set.of(@found.values()))
  for words, own in by_words(@before, Set.of(@found.keys())) {
    if others.get(words) is some(alike) and alike.size == own.size {
      for i, from in own { @found[from] = alike[i] }
    }
  }
}

fn by_words(tables: [Unnamed], except: Set<Int>) -> Map<List<Text>, List<Int>> {
  List
    .filled_by(tables.size, at => at)
    .filter(at => not except.has(at))
    .group_by(at => [tables[at].heading] + tables[at].rows)
}

// A table gains the rows of the one below when that one's heading is deleted, and then resembles
// both.
fn Edit.find_by_first_rows(edit self, above: Int) {
  taken = Set.of(@found.values())
  for to, from in @heading_before {
    is_kept = min(@before[from].last, @after[to].last) < above and not @after[to].rows.is_empty()
    if is_kept and not @found.has(from) and not taken.has(to) { @found[from] = to }
  }
}

fn Edit.note_changed(edit self) {
  var last = -1
  for at in 0..@before.size {
    if @found.get(at) is some(to) { last = to } else { @changed_before[at] = last }
  }

  taken = Set.of(@found.values())
  last = -1
  for at in 0..@after.size {
    if taken.has(at) { last = at } else { @changed_after[at] = last }
  }
}

fn Edit.may_be_same(self, from: Int, to: Int) -> Bool {
  (was, now) = (@before[from], @after[to])
  if was.rows == now.rows { return true }

  // Rows that run on into another table's, as when a line break is lost, don't make it that table.
  has_other_heading =
    (@heading_after.get(from) else to) != to or (@heading_before.get(to) else from) != from
  if has_other_heading and was.rows.size != now.rows.size { return false }

  // A table that was corrected is still among the same others.
  @changed_before[from] == @changed_after[to] and was.resembles(now)
}

// What the server with this name goes by after the edit. It's none if there's no telling, or if the
// name was out of use and is now another's.
pub fn Edit.follow(self, name: Str) -> Text? {
  if is_gone(name) { return @follow_gone(name) }
  if @before.find_where(it => it.title == name) is some(from) { return @follow_table(from) }
  if @after.any(it => it.title == name) { none } else { name }
}

fn Edit.follow_table(self, from: Int) -> Text? {
  if @found.get(from) is some(to) { return @after[to].title }
  table = @before[from]
  match @changed_after.keys().filter(to => @may_be_same(from, to)) {
    [to] if @changed_before.count((other, _) => @may_be_same(other, to)) == 1 => @after[to].title
    // Only its counts could show that it has come back, so they have to be its own.
    [] if @before.count(it => it.rows == table.rows) == 1 => table.name_when_gone()
    else => none
  }
}

// It may have been cut to be pasted elsewhere, or had its heading spoiled by a few keys. Rows that
// are idle or half typed could be any table's.
fn Edit.follow_gone(self, name: Str) -> Text? {
  mended = @found.filter(
    (from, to) => not @before[from].has_uploads or @before[from].rows != @after[to].rows
  )
  fresh = (@changed_after.keys() + mended.values()).filter(at => @after[at].has_uploads)
  match fresh.filter(at => @after[at].name_when_gone() == name) {
    [] => name
    [to] if not @was_another(to) => @after[to].title
    else => none
  }
}

// Whether a table only has these rows now because its own were edited.
fn Edit.was_another(self, to: Int) -> Bool {
  was = @before[@heading_before.get(to) else return false]
  was.rows != @after[to].rows and was.resembles(@after[to])
}
