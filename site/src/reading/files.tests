// Files are made of any lines, sound or not, and are opened together.
import ../tests/helpers/csv_helpers { csv_of, us_rows }
import ../tests/helpers/scrape_helpers { histogram }
import ./paste { join_files, read_paste }
import ./snapshot { Paste }

type Piece =
  | server
  | edges
  | bad_edges
  | row
  | timed_row
  | csv
  | unfinished_csv
  | last_csv_row
  | scrape
  | time
  | bad_time
  | prompt
  | stray

// Each file has its own name, time and label, so that one that's carried over shows.
fn Piece.write(self, file: Int) -> Text {
  match self {
    :server => "server web-{file}"
    :edges => "edges ms {file + 1} inf"
    :bad_edges => "edges 2 1"
    :row => "7 1"
    :timed_row => "15:00 8 1"
    :csv => csv_of(us_rows).trim()
    :unfinished_csv => csv_of("0,500,9,9,9").trim()
    :last_csv_row => "500,inf,1,1,1"
    :scrape => histogram("file=\"{file}\"", "1 2 3").trim()
    :time => "@ 14:0{file}"
    :bad_time => "@ noon"
    :prompt => "$ cat file"
    :stray => "sever web"
  }
}

type Pieces = List<Piece> where it.size <= 6
type Ending = bare | line_feed | windows

data Drawn { pieces: Pieces, ending: Ending, has_byte_order_mark: Bool }
type DrawnFiles = List<Drawn> where it.size <= 4

fn Drawn.write(self, file: Int) -> Text {
  mark = if @has_byte_order_mark { "\u{feff}" } else { "" }
  text = mark + @pieces.map(piece => piece.write(file)).join("\n")
  match @ending {
    :bare => text
    :line_feed => "{text}\n"
    :windows => "{text}\n".replace("\n", "\r\n")
  }
}

// It leaves out the line numbers, and the numbers of the unnamed tables.
fn reading_of(paste: Paste) -> List<Text> {
  paste.snapshots.map(it => {
    owner: Text = it.origin else (if it.server.starts_with("server ") { "" } else { it.server })
    time: Text = if it.stamp is :clock(seconds) { "{seconds}" } else { "no time" }
    "{owner}, {time}, edge {it.layout.edges[0]}, count {it.counts[0]}"
  })
}

test "each file is read as it would be by itself" (files: DrawnFiles) {
  texts = List.filled_by(files.size, i => files[i].write(i))
  (together, alone) = (read_paste(join_files(texts)), texts.map(text => read_paste(text)))
  expect reading_of(together) == alone.flat_map(reading_of)
  expect together.problems.map(it => Text(it.message))
    == alone.flat_map(paste => paste.problems.map(it => Text(it.message)))
}

test "lines under a stray one may be any server's in their file, but no other's unless they name it" {
  (labels, owners) =
    each<(Text, List<Text>)>(("", ["a"]), (`instance="b"`, ["b"]), (`instance="c"`, []))
  first = "server a\n{histogram("", "1 2 3")}sever x\n{histogram(labels, "1 2 3")}"
  paste = read_paste(join_files([first, histogram(`instance="b"`, "1 2 3")]))
  expect paste.gaps.filter((_, gaps) => not gaps.is_empty()).keys() == owners
}
