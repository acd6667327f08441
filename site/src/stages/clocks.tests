// Snapshots whose real times are known are written with and without their dates, and placed again.
import ../reading/paste { read_paste }
import ../rules/selection { select }
import ../tests/helpers/scrape_helpers { histogram, scrape_at }
import ./histories { place }

type Hour = Int where 0 <= it <= 23

// It has a snapshot every hour while it runs. Those at `dated` have a date.
data Server { starts: Hour, stops: Hour, dated: Hour?, is_scraped: Bool }
type Servers = List<Server> where it.size <= 4

// Its counts are all `hour`, which is since the start of 2027.
fn Server.write(self, id: Int, hour: Int, has_date: Bool) -> Text {
  date: Text = if has_date { "2027-01-0{hour / 24 + 1}T" } else { "" }
  (time, counts) = ("{date}{(hour % 24).zero_pad(2)}:00", "{hour} ".repeat(3))
  "server {id}\n"
    + if @is_scraped {
      scrape_at(time, [histogram("", counts)])
    } else {
      "le 1s 3s\n{time} {counts}\n"
    }
}

// The servers all run within one day's length from `first`, and are all running at `shared`.
test "every snapshot keeps its real distance from the others" (
  servers: Servers,
  first: Hour,
  shared: Hour,
  is_in_time_order: Bool,
) {
  var parts = List<(Int, Text)>(), has_dates = false
  for id, server in servers {
    for hour in min(server.starts, shared)..=max(server.stops, shared) {
      parts.push((hour, server.write(id, first + hour, server.dated == hour)))
      if server.dated == hour { has_dates = true }
    }
  }

  if is_in_time_order { parts.sort_by(part => part.0) }
  paste = read_paste(parts.map(part => Text(part.1)).join(""))
  placed = place(paste.snapshots, select(paste.metrics, false, Map())).counted
  expect placed.size == parts.size

  // Without a date, the earliest snapshot is on the first day of 1970.
  earliest = first + (parts.map(part => part.0).min() else 0)
  new_year = if has_dates { 1_798_761_600 } else { -(earliest / 24) * 86_400 }
  expect placed.all(it => it.at == new_year + it.snapshot.counts[0] * 3600)
}
