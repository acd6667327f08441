import ../tests/helpers/answer_helpers { intake_of }
import ../tests/helpers/scrape_helpers { histogram, scrape_at, statuses, web_1, web_2 }

// Each group's name, and then its sources'.
fn grouped(text: Str, grouping: Grouping) -> List<Text> {
  intake = intake_of(text)
  Groups(intake, grouping).all.map(group => {
    members = group.members.map(at => Text(intake.sources[at].name))
    "{group.name}: {members.join(" + ")}".replace("\u{a0}", " ")
  })
}

fn versions() -> Text {
  "server old\nle s 1 3\n14:00 1 1 1\n" + scrape_at("14:00", [
    histogram(web_1 + `,version="1.8"`, "1 1 1"),
    histogram(web_2 + `,version="1.9",job="api"`, "1 1 1"),
    histogram(`instance="web-3",version="1.8"`, "1 1 1"),
    histogram(`instance="web-4",version="",zone=""`, "1 1 1"),
  ])
}

test "each value of a label is a group, and whatever lacks it makes one more" {
  expect grouped(versions(), :label("version"))
    == ["no version: old + web-4", "1.8: web-1 1.8 + web-3 1.8", "1.9: web-2 api 1.9"]
}

test "a value that reads like no value has a group of its own" {
  text = histogram(web_1, "1 1 1") + histogram(web_2 + `,zone="no zone"`, "1 1 1")
  expect grouped(text, :label("zone")) == ["no zone: web-1", `zone="no zone": web-2 no zone`]
}

test "the labels that have a value are offered, along with the chosen one" {
  sources = intake_of(versions()).sources
  expect labels_offered(sources, :server) == ["job", "version"]
  expect labels_offered(sources, :label("rack")) == ["job", "rack", "version"]
}

test "a server's tables and scraped histograms are one group" {
  text = "server web-1\nle 1s\n13:00 1 1\n"
    + scrape_at("14:00", statuses(web_1, "1 1 1", "0 0 1") + [histogram(web_2, "1 1 1")])
  expect grouped(text, :server) == ["web-1: web-1 + web-1 200 + web-1 504", "web-2: web-2"]
}

test "a server keeps its id when another takes its title" {
  (status, code) = (histogram(`status="200"`, "1 1 1"), histogram(`code="200"`, "1 1 1"))
  (alone, both) = (Groups(intake_of(status), :server), Groups(intake_of(code + status), :server))
  expect both.all.map(it => Text(it.name)) == ["200", "200 (2)"]
  expect both.all[1].id == alone.all[0].id
}

test "edges that are the same times go together, whatever their unit or form" {
  text = "server a\nedges ms 1000 3000\n14:00 5 1 0\nle s 1 4\n14:05 1 1 1\n"
    + scrape_at("14:00", [histogram(web_1, "1 1 1")])
  expect grouped(text, :edges) == ["1 s, 3 s: a (old) + web-1", "1 s, 4 s: a (new)"]
}

test "a long set of edges has a short name, unless another would have the same" {
  text = ["1 2 3 4 5 6", "1 2 3 4 9", "1 2 3 4.000000001 9"]
    .map(edges => "le s {edges}\n{"1 ".repeat(edges.words().list().size + 1)}\n")
    .join("")
  expect grouped(text, :edges) == [
    "1 s to 6 s (6 edges): server 1",
    "1 s, 2 s, 3 s, 4 s, 9 s: server 2",
    "1 s, 2 s, 3 s, 4.000000001 s, 9 s: server 3",
  ]
}

test "a histogram whose edges can't be used is still in a group" {
  expect grouped("le s 1e9\n1 1", :edges) == ["no edges: server 1"]
}
