// Sets a table of counts per interval apart from the scrapes that it falls between. In one history
// with them it would pass for two restarts, and bring in all of the server's old uploads.
import graph { UnionFind }

import ../reading/snapshot { Format, Problem }
import ../rules/restarts { Restarts }
import ./cards { AllChoices, keep_numbers }
import ./clocks { Period }
import ./histories { History, Timed, histories }
import ./recognize { Counting, Finding }
import ./runs { recognize_runs }

// `table_lines` has the line on which each table begins.
pub fn set_intervals_apart(edit all: List<Timed>, table_lines: [Int], choices: AllChoices) {
  for shared in shared_histories(all) {
    joined = history_of((shared.scrapes + shared.rows).sorted().map(at => all[at]))
    keep_numbers(edit all, shared.rows, joined)
    when_joined = table_countings(joined, choices)
    for table in shared.tables(all, table_lines) {
      rows = table.map(at => all[at])
      if not rows.any(row => shared.surrounds(row)) { continue }
      alone = table_countings(history_of(rows), choices)
      own_cards = rows.filter_map(row => when_joined.get(try row.kept_number)?.value)
      if not is_per_interval(alone[0], own_cards) { continue }
      for at in table {
        all[at].is_apart = true
        all[at].snapshot.server = copy shared.server
      }
    }
  }
}

// How each of a history's runs of rows would be taken to count. That doesn't depend on restarts.
fn table_countings(history: History, choices: AllChoices) -> List<Finding<Counting>> {
  var unreported = List<Problem>()
  recognize_runs(history, choices, Restarts(), edit unreported)
    .filter_map(run => if run.is_scraped { none } else { run.counting })
}

// They all have one name. Any that are left out will be reported with the rest of the paste.
fn history_of(snapshots: [Timed]) -> History {
  var unreported = List<Problem>()
  histories(snapshots, Map(), Map(), edit unreported).remove(0)
}

// The positions of a scraped histogram's snapshots, and of the rows that have its name. `scraped`
// runs from its server's first scrape to the last.
data Shared { server: Text, scraped: Period, scrapes: List<Int>, rows: List<Int> }

fn Shared.surrounds(self, row: Timed) -> Bool { @scraped.from < row.at < @scraped.to }

// Just those that have a row between two scrapes.
fn shared_histories(all: [Timed]) -> List<Shared> {
  timed = List.filled_by(all.size, at => at).filter(at => all[at].snapshot.stamp != :missing)
  rows = timed
    .filter(at => not all[at].snapshot.is_scraped())
    .group_by(at => Text(all[at].snapshot.histogram))
  if rows.is_empty() { return [] }

  scrapes = timed.filter(at => all[at].snapshot.is_scraped()).sorted_by(at => all[at].at)
  by_server = scrapes.group_by(at => Text(all[at].snapshot.server))
  scrapes.group_by(at => Text(all[at].snapshot.histogram)).filter_map((name, own) => {
    server = all[own[0]].snapshot.server
    (first, last) = (try by_server[server].first(), try by_server[server].last())
    scraped = Period { from: all[first].at, to: all[last].at }
    history = Shared { server, scraped, scrapes: own, rows: try rows.get(name) }
    if history.rows.any(at => history.surrounds(all[at])) { history } else { none }
  })
}

// Rows are one table if they're under one heading, or on one card. So are lone rows among the
// scrapes that have the same edges, since one alone can't show how it counts.
type Link = heading(Int) | card(Int?) | lone_row(Format, List<Int>)

fn Shared.tables(self, all: [Timed], table_lines: [Int]) -> List<List<Int>> {
  headings = @rows.map(at => table_lines.partition_point(line => line <= all[at].snapshot.line))
  var tables = UnionFind(), firsts = Map<Link, Int>()
  for i, at in @rows {
    is_lone = headings.get(i - 1) != headings[i] and headings.get(i + 1) != headings[i]
    written: Link = if is_lone and @surrounds(all[at]) {
      layout = all[at].snapshot.layout
      :lone_row(layout.format, layout.nanos(layout.unit else :seconds))
    } else {
      :heading(headings[i])
    }

    for link in [written, :card(all[at].kept_number)] {
      _ = tables.union(i, firsts.get_or_insert(link, i))
    }
  }

  List
    .filled_by(@rows.size, i => i)
    .group_by(i => tables.find(i))
    .map((_, own) => own.map(i => @rows[i]))
}

// `alone` is how a table's rows count by themselves, and `cards` how each row counts in the one
// history, where one that's less than the scrape before it is evidence too.
fn is_per_interval(alone: Finding<Counting>, cards: [Counting]) -> Bool {
  if alone.value == :per_interval { return true }
  match alone.basis {
    :stated => false
    // A table that would have no card in the one history would leave no way to choose again.
    :chosen => cards.is_empty()
    // Running totals can have a row that's less too, just after a restart.
    :clear => cards.count(it => it == :per_interval) * 2 > cards.size
    :guess => cards.has(:per_interval)
  }
}
