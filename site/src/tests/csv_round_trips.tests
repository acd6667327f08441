// Generated downloads are pasted back in, whole and damaged.
import ../exports { csv }
import ../reading/paste { read_paste }
import ../rules/bounds { Share, Target, judge, percentile }
import ../rules/bucket { Bucket, total }
import ../rules/grid { Grid, safe_edges }
import ../rules/helpers { SmallBucket, ms, small_buckets }
import ../rules/merge { merge }
import ../rules/window { pool }
import ../stages/stops { usual_stretch }
import ./helpers/answer_helpers { intake_of }
import ./helpers/csv_helpers { csv_of }
import ./helpers/scrape_helpers { histogram, scrape_at }

type Edge = Int where 1 <= it <= 26

// Its download has an edge at 1 ms and at each of `edges`, which are in halves of a millisecond.
data Region { buckets: List<SmallBucket>, edges: List<Edge> }
type Regions = List<Region> where it.size <= 4

fn Region.download(self) -> Text {
  csv(merge(small_buckets(@buckets), Grid(@edges.map(edge => ms(edge) / 2) + [ms(1)])))
}

fn accepted(text: Str) -> List<Bucket> {
  intake = intake_of(text)
  expect intake.guesses() == 0
  pool(intake.series(), usual_stretch(intake.sources).window())
}

test "the regions' downloads keep every upload, and settle nothing that their own buckets don't" (
  regions: Regions,
  share: Share,
  limit: Edge,
) {
  original = regions.flat_map(region => small_buckets(region.buckets))
  read_back = accepted(regions.map(region => region.download()).join(""))
  expect total(read_back) == total(original)

  target = Target { share, limit: ms(limit) / 2 }
  verdict = judge(read_back, target)
  expect verdict == :undecided or verdict == judge(original, target)
  if percentile(original, share) is some(real) {
    expect percentile(read_back, share) is some(range)
      and range.low <= real.low
      and real.high <= range.high
  }
}

test "an exact download is read back bucket for bucket" (drawn: List<SmallBucket>) {
  merged = merge(small_buckets(drawn), safe_edges(small_buckets(drawn)))
  expect accepted(csv(merged)).map(it => (it.span, it.count))
    == if merged.size < 2 { [] } else { merged.map(it => (it.span, it.count)) }
}

test "every digit of an edge is read back" (high: u32, low: u16) {
  edge = (Int(high) << 16) + low + 1
  expect accepted(csv(merge([], Grid([edge]))))[0].span.high == edge
}

type Damage =
  | row_lost
  | row_repeated
  | rows_swapped
  | end_lost
  | cell_lost
  | cell_spoiled
  | too_many
  | too_few

fn one_more(count: Str) -> Text {
  "{(count.to_int() else panic("it's a download's count")) + 1}"
}

fn Damage.done_to(self, download: Str, pick: u8, cell: u8) -> Text {
  var rows = download.lines()[1..].map(line => Text(line))
  at = Int(pick) % rows.size
  var cells = rows[at].split(',').list().map(it => Text(it))
  match self {
    :row_lost => _ = rows.remove(at)
    // A second last row would come after the end.
    :row_repeated => rows.insert(0, copy rows[Int(pick) % (rows.size - 1)])
    :rows_swapped => rows.swap(at, (at + 1) % rows.size)
    :end_lost => rows.truncate(at)
    :cell_lost => _ = cells.remove(Int(cell) % 5)
    :cell_spoiled => cells[Int(cell) % 5] = ["", "x", "-1", "NaN"][Int(cell) % 4]
    :too_many => cells[2] = one_more(cells[4])
    :too_few => cells[3] = one_more(cells[2])
  }

  if self is :cell_lost | :cell_spoiled | :too_many | :too_few { rows[at] = cells.join(",") }
  csv_of(rows.join(" "))
}

test "a damaged CSV is reported once, and adds nothing to those around it" (
  region: Region,
  other: Region,
  damage: Damage,
  pick: u8,
  cell: u8,
) {
  text = other.download() + damage.done_to(region.download(), pick, cell) + other.download()
  expect read_paste(text).problems.size == 1
  expect accepted(text) == accepted(other.download().repeat(2))
}

type Few = Int where 0 <= it <= 2

type Piece =
  | csv(Few)
  | table
  | scrape(Few)
  | server(Few)
  | no_server
  | time(Few)
  | bad_time
  | prompt
  | stray

type Pieces = List<Piece> where it.size <= 10

// With `as_table`, a CSV is retyped as a table. Its counts dip, as separate ones can.
fn Piece.write(self, as_table: Bool) -> Text {
  match self {
    :csv(n) if as_table => "edges ms 500 2000 inf\n9 {n} 4\n"
    :csv(n) => csv_of("0,500,9,9,9 500,2000,{n},{n},{n} 2000,inf,4,4,4")
    :table => "edges ms 100 inf\n14:01 7 1\n"
    :scrape(n) => scrape_at("14:0{n}", [histogram(`instance="web-0"`, "{n} 5 9")])
    :server(n) => "server web-{n}\n"
    :no_server => "server\n"
    :time(n) => "@ 14:0{n}\n"
    :bad_time => "@ noon\n"
    :prompt => "$ cat file\n"
    :stray => "sever web-1\n"
  }
}

test "wherever a CSV is in a paste, it has the server, time and steps that its table would" (
  pieces: Pieces,
) {
  [ours, retyped] = [false, true].map(as_table => {
    intake_of(pieces.map(piece => piece.write(as_table)).join(""))
  }) else never

  expect ours.servers == retyped.servers and ours.series() == retyped.series()
  expect ours.problems.size == retyped.problems.size and ours.guesses() == retyped.guesses()
}
