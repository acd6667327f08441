// A server with 10,000 old uploads is scraped, and has a table of counts per interval, at any
// times.
import ../tests/helpers/answer_helpers { intake_of, warnings_of }
import ../tests/helpers/scrape_helpers { histogram, scrape_at, web_1 }
import ../work { Work }
import ./sources { Choices, Intake }

type Minute = Int where 0 <= it <= 8
type Few = Int where 0 <= it <= 3
type Edges = same | other | cumulative

data Server { scrapes: List<Minute>, rows: List<(Minute, Few)>, edges: Edges, is_table_first: Bool }

fn Server.write(self, labels: Str) -> Text {
  scrapes = Set.of(@scrapes).keys().sorted().map(minute => {
    scrape_at("0:0{minute}", [histogram(labels, "{10_000 + minute * 9} ".repeat(3))])
  })

  heading = match @edges {
    :other => "edges ms 500 3000"
    :cumulative => "le s 1 3"
    else => "edges ms 1000 3000"
  }

  var table = "server web-1\n{heading}\n"
  for (minute, fast) in Map.of_pairs(copy @rows).into_list().sorted() {
    counts: Text = if @edges == :cumulative { "{fast} 4 5" } else { "{fast + 2} 1 0" }
    table.add("0:0{minute} {counts}\n")
  }

  if @is_table_first { table + scrapes.join("") } else { scrapes.join("") + table }
}

fn Server.has_row_between_scrapes(self) -> Bool {
  @rows.any(((row, _)) => @scrapes.any(at => at < row) and @scrapes.any(at => row < at))
}

// If the table has a card, the engineer says on one of them that it's per interval.
fn told(text: Str, pick: u8) -> Intake? {
  var work = Work { text }
  cards = work.intake().sources.filter(source => source.metric is none)
  if cards.is_empty() { return none }
  work.choices[cards[Int(pick) % cards.size].id] = Choices { counting: :per_interval }
  work.intake()
}

fn is_alike(intake: Intake, labeled: Intake) -> Bool {
  intake.series() == labeled.series() and warnings_of(intake) == warnings_of(labeled)
}

test "a table that's per interval counts just as it does beside scrapes with a status label" (
  server: Server,
  pick: u8,
) {
  if not server.has_row_between_scrapes() { return }
  (plain, labeled) = (server.write(web_1), server.write(web_1 + `,status="200"`))
  (recognized, wanted) = (intake_of(plain), intake_of(labeled))
  if wanted.sources.any(it => it.counting.value == :per_interval)
      or (wanted.sources.any(it => it.counting.basis == :guess)
        and recognized.sources.any(it => it.counting.value == :per_interval)) {
    expect is_alike(recognized, wanted)
  }

  if told(plain, pick) is some(chosen) {
    expect told(labeled, pick) is some(other) and is_alike(chosen, other)
  }
}
