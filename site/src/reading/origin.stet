// Which server a scraped line is from, and which of that server's histograms it's part of.

pub data Label { name: Text, value: Text }

// `place` has the server line and the instance label, or as many of them as there are. `labels` has
// the others but `le`, in order of name.
pub data Origin { place: List<Text>, metric: Text, labels: List<Label> }

// To Prometheus, an empty label is the same as none. An instance that repeats the server line adds
// nothing to it.
pub fn Origin.new(heading: Str, metric: Str, labels: Map<Text, Text>) -> Origin {
  var origin = Origin { place: if heading.is_empty() { [] } else { [heading] }, metric, labels: [] }
  for name, value in labels {
    if value.is_empty() or name == "le" { continue }
    if name == "instance" {
      if value != heading { origin.place.push(value) }
    } else {
      origin.labels.push(Label { name, value })
    }
  }

  origin.labels.sort_by(label => label.name[..])
  origin
}

pub fn Origin.is_unplaced(self) -> Bool { @place.is_empty() }

// It's different for each origin, since no part of one has a line break.
pub fn Origin.id(self) -> Text {
  (@place + [@metric] + @labels.map(it => "{it.name}={it.value}")).join("\n")
}

pub data ServerId { place: List<Text>, labels: List<Label> }

// With nothing to say where it's from, any label might be what tells two servers apart.
pub fn Origin.server(self) -> ServerId {
  ServerId { place: @place, labels: @labels.filter(it => @is_unplaced() or it.name == "job") }
}

// Whether a damaged line, of which only this much could be read, might have been one of `whole`'s.
pub fn Origin.might_be(self, whole: Origin) -> Bool {
  @metric == whole.metric
    and @place.all(name => whole.place.has(name))
    and @labels.all(own => whole.labels.all(it => it.name != own.name or it.value == own.value))
}

// What the page calls a server and one of its histograms.
pub data Titles { server: Text, histogram: Text }

// `owners` has the words that each origin's lines gave for it, leaving out the metric.
pub fn titles_for(owners: Map<Origin, Text>) -> Map<Origin, Titles> {
  var metrics = Map<Text, Set<Text>>()
  for origin, owner in owners { metrics.get_or_insert(owner, Set()).add(origin.metric) }

  var servers = Map<ServerId, Text>(), titles = Map<Origin, Titles>()
  var server_titles = Map<Text, Int>(), histogram_titles = Map<Text, Int>()
  for origin, owner in owners {
    has_several = metrics[owner].size > 1
    own: Text = if has_several or owner.is_empty() {
      "{owner} {origin.metric}".trim()
    } else {
      owner
    }

    id = origin.server()
    if not servers.has(id) {
      var title = (id.place + id.labels.map(label => Text(label.value))).join(" ")
      if title.is_empty() {
        title = if has_several { "unnamed server" } else { origin.metric }
      }

      servers[id] = unused(title, edit server_titles)
    }

    titles[origin] = Titles { server: servers[id], histogram: unused(own, edit histogram_titles) }
  }

  titles
}

// Different labels can have the same values, as status="200" and code="200" do. `uses` counts the
// times that each title has been asked for.
fn unused(wanted: Str, edit uses: Map<Text, Int>) -> Text {
  var title = Text(wanted)
  while uses.has(title) {
    uses[wanted] += 1
    title = "{wanted} ({uses[wanted]})"
  }

  uses[title] = 1
  title
}
