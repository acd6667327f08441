// However a paste's headings are written or damaged, each snapshot is its own server's or is left
// out.
import ../tests/helpers/scrape_helpers { histogram, scrape_at }
import ./paste { read_paste }

type Few = Int where 0 <= it <= 2
type Form = table | raw_page | labeled_page | labeled_page_under_its_name
type Flaw = mistyped_heading | command_for_heading | note_under_heading | damaged_line_under_heading

data Block { server: Few, form: Form, flaw: Flaw? }

// Its counts are all `number`, by which it can be found again.
fn Block.write(self, number: Int) -> Text {
  (name, time, counts) = ("web-{@server}", "14:{number.zero_pad(2)}", "{number} ".repeat(3))
  heading: Text = if @form == :labeled_page { "server" } else { "server {name}" }
  top: Text = match @flaw {
    none => heading
    some(:mistyped_heading) => "sever {name}"
    some(:command_for_heading) => "curl {name}/metrics"
    some(:note_under_heading) => "{heading}\nUpload times"
    some(:damaged_line_under_heading) => "{heading}\n> other_bucket\{le=\"1\"} 5"
  }

  "{top}\n" + match @form {
    :table => "le 1s 3s\n{time} {counts}\n"
    :raw_page => scrape_at(time, [histogram("", counts)])
    else => scrape_at(time, [histogram("instance=\"{name}\"", counts)])
  }
}

fn Block.has_heading(self) -> Bool { @flaw is not some(:mistyped_heading | :command_for_heading) }

type Blocks = List<Block> where it.size <= 8

test "each snapshot goes to its own server, unless its heading is unreadable" (drawn: Blocks) {
  // Where no server line is in force, a stray line can't be told from a title.
  var blocks = List<Block>(), is_named = false
  for block in drawn {
    blocks.push(if block.has_heading() or is_named { block } else { Block { ..block, flaw: none } })
    if blocks[blocks.size - 1].has_heading() { is_named = block.form != :labeled_page }
  }

  paste = read_paste(List.filled_by(blocks.size, i => blocks[i].write(i)).join(""))
  for number, block in blocks {
    servers = paste.snapshots.filter(it => it.counts[0] == number).map(it => Text(it.server))
    expect servers == if block.has_heading() { ["web-{block.server}"] } else { [] }
  }

  expect paste.problems.size == blocks.count(block => block.flaw is not none)
}

test "after a prompt, a table is left out and a scrape is read as if there were none" (
  above: Block,
  below: Blocks,
) {
  // The blocks below have a prompt in place of a heading.
  if above.form == :labeled_page or not above.has_heading() { return }
  var prompted = above.write(0), plain = above.write(0)
  for i, block in below {
    body = Block { ..block, flaw: none }.write(i + 1).cut('\n').1 else ""
    prompted.add("$ curl web-{block.server}/metrics\n{body}")
    plain.add(if block.form == :table { "\n\n\n" } else { "\n{body}" })
  }

  expect read_paste(prompted).snapshots == read_paste(plain).snapshots
  expect read_paste(prompted).problems.size == read_paste(plain).problems.size + below.size
}

test "a heading ends the server before it, unless it's written just as a metric's line is" {
  name = each("", "server:", "server_") + each("web", "photo_web", "photo.web_eu", "up")
  joint = each("", "-", "+", ",", ";", "|", ":", "=", ", ", " | ", " ", " -", "\t")
  number = each("2", "2.5", "inf")
  rest = each("", " # New", " eu", ",3")
  text = "server a\n"
    + scrape_at("14:00", [histogram("", "1 1 1")])
    + "{name}{joint}{number}{rest}\n"
    + scrape_at("14:05", [histogram("", "9 9 9")])

  is_metric =
    (name.has('_') or name == "up") and joint is " " | " -" | "\t" and rest is "" | " # New"
  paste = read_paste(text)
  expect (paste.snapshots.size, paste.problems.size) == if is_metric { (2, 0) } else { (1, 1) }
}
