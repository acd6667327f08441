// One server's part of a paste, in any form, under a heading that may have a flaw.
import ./scrape_helpers { histogram, scrape_at }

pub type Few = Int where 0 <= it <= 2

pub type Form = table | raw_page | labeled_page | labeled_page_under_its_name

pub type Flaw =
  | mistyped_heading
  | command_for_heading
  | note_under_heading
  | damaged_line_under_heading

pub data Block { server: Few, form: Form, flaw: Flaw? }

// Its counts are all `number`, by which it can be found again.
pub fn Block.write(self, number: Int) -> Text {
  (name, time, counts) = ("web-{@server}", "14:{number.zero_pad(2)}", "{number} ".repeat(3))
  heading: Text = if @form == :labeled_page { "server" } else { "server {name}" }
  top: Text = match @flaw {
    none => heading
    some(:mistyped_heading) => "sever {name}"
    some(:command_for_heading) => "curl {name}/metrics"
    some(:note_under_heading) => "{heading}\nUpload times"
    some(:damaged_line_under_heading) => "{heading}\n> other_bucket\{le=\"1\"} 5"
  }

  "{top}\n" + match @form {
    :table => "le 1s 3s\n{time} {counts}\n"
    :raw_page => scrape_at(time, [histogram("", counts)])
    else => scrape_at(time, [histogram("instance=\"{name}\"", counts)])
  }
}

pub fn Block.has_heading(self) -> Bool {
  @flaw is not some(:mistyped_heading | :command_for_heading)
}

pub type Blocks = List<Block> where it.size <= 8
