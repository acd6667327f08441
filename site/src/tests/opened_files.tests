// Several files are opened together.
import test_tabs { BrowserTab, css, open_tab, wait }

import ../reading/paste { join_files, read_paste }
import ../reading/snapshot { Paste }
import ./helpers/answer_helpers { late_warning }
import ./helpers/csv_helpers { csv_of, exact_csv, unfinished_csv, us_rows }
import ./helpers/page_helpers {
  drop_texts, ledger, open_with_one_target, outcome, paste_over, shown,
}
import ./helpers/scrape_helpers { histogram, scrape_at, web_1_table }

fn open_files(texts: [Text]) -> BrowserTab {
  tab = open_with_one_target("")
  drop_texts(tab, texts)
  tab
}

const unnamed_table = """
  edges ms 1000 3000 inf
  14:20 9000 900 0
  14:25 9100 910 10
  14:30 9200 920 20
  14:35 9300 930 30
  """

test "a file doesn't take the server of the one before it, even after a reload or an edit"
    with test_tabs {
  set_time_limit(120s)
  tab = open_files(each<List<Text>>([web_1_table, unnamed_table], [unnamed_table, web_1_table]))
  expect outcome(tab) == "720 | Missed" and tab.is_visible("8 snapshots from 2 servers")
  expect shown(tab, ".caveat")
    == [late_warning("server 1 at 14:20 (9,900 uploads)") + " See the window"]
  before = shown(tab, ".answer")
  wait(1s)
  tab.reload()
  expect shown(tab, ".answer") == before
  paste_over(tab, "# A note\n" + tab.value("Snapshots"))
  expect shown(tab, ".answer") == before
}

test "the line between files can be typed, and is a stray line if it's mistyped" with test_tabs {
  set_time_limit(120s)
  tab = open_with_one_target(web_1_table)
  paste_over(tab, "{web_1_table}\n=== next file ===\n{unnamed_table}")
  expect outcome(tab) == "720 | Missed" and tab.is_visible("8 snapshots from 2 servers")
  paste_over(tab, "{web_1_table}\n== next file ==\n{unnamed_table}")
  expect ledger(tab)[..2] == ["Accepted", "360"] and tab.is_visible("4 snapshots from 1 server")
  expect shown(tab, ".problems b") == ["Line 7:"]
}

test "files that come to over 4 MB together are refused" with test_tabs {
  set_time_limit(120s)
  tab = open_with_one_target(web_1_table)
  drop_texts(tab, ["#".repeat(2_000_000), "#".repeat(2_000_001)])
  expect tab.is_visible("That's over 4 MB. Try just the histogram's lines.")
  expect tab.value("Snapshots") == web_1_table and ledger(tab)[..2] == ["Accepted", "360"]
}

test "one server's snapshots can be spread over several files" with test_tabs {
  tab = open_files([
    "server web-1\n" + scrape_at("14:00", [histogram("", "0 0 0")]),
    "server web-1\n" + scrape_at("14:05", [histogram("", "80 90 100")]),
  ])

  expect outcome(tab) == "100 | Missed" and tab.is_visible("2 snapshots from 1 server")
}

test "a CSV doesn't take the name of the file before it" with test_tabs {
  tab = open_files(["server eu\n" + exact_csv(9000, 1000, 0), exact_csv(600, 100, 300)])
  expect outcome(tab) == "11,000 | Missed" and shown(tab, ".caveat") == []
}

test "a CSV doesn't take the time of the file before it" with test_tabs {
  tab = open_files([
    scrape_at("14:00", [histogram(`instance="web-3"`, "0 0 0")]),
    exact_csv(600, 100, 300),
    scrape_at("14:05", [histogram(`instance="web-3"`, "90 100 100")]),
  ])

  expect outcome(tab) == "100 | Met"
  expect shown(tab, ".caveat")
    == [late_warning("server 1 at 14:05 (1,000 uploads)") + " See the window"]
}

test "dropped files are read together, unless one isn't text" with test_tabs {
  tab = open_tab("/")
  drop_texts(tab, ["server mine\nle 7s\n3 3", "server b\nle 9s\n4 4"])
  expect tab.is_visible("2 snapshots from 2 servers")
  tab.add_file("c.png", "image/png", [0xff, 0xfe])
  tab.drop_files(css(".editor"), ["0.txt", "c.png"])
  expect tab.is_visible("c.png isn't text.") and tab.is_visible("2 snapshots from 2 servers")
}

// These files are made of any lines, sound or not.
type Piece =
  | server
  | edges
  | bad_edges
  | row
  | timed_row
  | csv
  | unfinished_csv
  | last_csv_row
  | scrape
  | time
  | bad_time
  | prompt
  | stray

// Each file has its own name, time and label, so that one that's carried over shows.
fn Piece.write(self, file: Int) -> Text {
  match self {
    :server => "server web-{file}"
    :edges => "edges ms {file + 1} inf"
    :bad_edges => "edges 2 1"
    :row => "7 1"
    :timed_row => "15:00 8 1"
    :csv => csv_of(us_rows).trim()
    :unfinished_csv => csv_of("0,500,9,9,9").trim()
    :last_csv_row => "500,inf,1,1,1"
    :scrape => histogram("file=\"{file}\"", "1 2 3").trim()
    :time => "@ 14:0{file}"
    :bad_time => "@ noon"
    :prompt => "$ cat file"
    :stray => "sever web"
  }
}

type Pieces = List<Piece> where it.size <= 6
type Ending = bare | line_feed | windows

data Drawn { pieces: Pieces, ending: Ending, has_byte_order_mark: Bool }
type DrawnFiles = List<Drawn> where it.size <= 4

fn Drawn.write(self, file: Int) -> Text {
  mark = if @has_byte_order_mark { "\u{feff}" } else { "" }
  text = mark + @pieces.map(piece => piece.write(file)).join("\n")
  match @ending {
    :bare => text
    :line_feed => "{text}\n"
    :windows => "{text}\n".replace("\n", "\r\n")
  }
}

// It leaves out the line numbers, and the numbers of the unnamed tables.
fn reading_of(paste: Paste) -> List<Text> {
  paste.snapshots.map(it => {
    owner: Text = it.origin else (if it.server.starts_with("server ") { "" } else { it.server })
    time: Text = if it.stamp is :clock(seconds) { "{seconds}" } else { "no time" }
    "{owner}, {time}, edge {it.layout.edges[0]}, count {it.counts[0]}"
  })
}

test "each file is read as it would be by itself" (files: DrawnFiles) {
  texts = List.filled_by(files.size, i => files[i].write(i))
  (together, alone) = (read_paste(join_files(texts)), texts.map(text => read_paste(text)))
  expect reading_of(together) == alone.flat_map(reading_of)
  expect together.problems.map(it => Text(it.message))
    == alone.flat_map(paste => paste.problems.map(it => Text(it.message)))
}

test "lines under a stray one may be any server's in their file, but no other's unless they name it" {
  (labels, owners) =
    each<(Text, List<Text>)>(("", ["a"]), (`instance="b"`, ["b"]), (`instance="c"`, []))
  first = "server a\n{histogram("", "1 2 3")}sever x\n{histogram(labels, "1 2 3")}"
  paste = read_paste(join_files([first, histogram(`instance="b"`, "1 2 3")]))
  expect paste.gaps.filter((_, gaps) => not gaps.is_empty()).keys() == owners
}
