// Servers have their uploads written both in a table and in labeled scrapes, at any times.
import ../caveats { caveats }
import ../reading/paste { read_paste }
import ../rules/window { pool }
import ../tests/helpers/scrape_helpers { histogram, scrape_at }
import ./sources { Choices, take_in }
import ./stops { Stretch, usual_stretch }

type Minute = Int where 0 <= it <= 6

// The minutes at which each of its histograms has a snapshot.
data Server { table: List<Minute>, scrapes: List<Minute>, is_table_on: Bool, is_scrape_on: Bool }
type Servers = List<Server> where it.size <= 3

// It serves 2^n uploads in minute n, so a count's bits say which minutes are in it.
fn counts_at(minute: Minute) -> Text { "0 0 {(2 << minute) - 1}" }

fn Server.write(self, id: Int) -> Text {
  labels = "instance=\"web-{id}\",status=\"200\""
  rows = Set.of(@table).keys().map(minute => "0:0{minute} {counts_at(minute)}\n")
  scrapes = Set.of(@scrapes)
    .keys()
    .map(minute => scrape_at("0:0{minute}", [histogram(labels, counts_at(minute))]))

  "server web-{id}\nle 1s 3s\n{rows.join("")}{scrapes.join("")}"
}

test "a server is warned of exactly when some of its uploads are accepted twice" (
  servers: Servers,
  ends: (u8, u8),
) {
  paste = read_paste(List.filled_by(servers.size, id => servers[id].write(id)).join(""))
  choices = Map.of(take_in(paste, Map(), Map()).sources, source => {
    server = servers[source.name[4..5].to_int() else panic("each is named by its position")]
    is_included = if source.metric is none { server.is_table_on } else { server.is_scrape_on }
    (source.id, Choices { is_included })
  })

  intake = take_in(paste, choices, Map())
  times = usual_stretch(intake.sources).times
  (one, other) = (Int(ends.0) % (times.size + 1), Int(ends.1) % (times.size + 1))
  for stretch in [
    usual_stretch(intake.sources),
    Stretch { times, first: min(one, other), last: max(one, other) },
  ] {
    accepted = pool(intake.series(), stretch.window()).filter(it => it.count > 0)
    said = caveats(intake, stretch).first_where(it => it.text.contains("twice"))?.text else ""
    for server, name in intake.servers {
      own = accepted.filter(it => intake.sources[it.series].server == server)
      expect said.contains(name) == (own is [a, b] and (Int(a.count) & b.count) != 0)
    }
  }
}
