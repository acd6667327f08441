// What the answer takes on trust. The page and the copied report both show these beside it.
import ./rules/window { tally }
import ./stages/intake { Intake }
import ./stages/overlaps { overlapping_servers }
import ./stages/stops { Stretch, latecomers }
import ./wording { uploads }

// `stage` is the id of the stage that has the details.
pub table Concern | stage: Str  | link: Str {
  unread          | "paste"     | "See why"
  unplaced        | "paste"     | "See the paste"
  joined_rows     | "paste"     | "See the paste"
  guessed         | "recognize" | "Check"
  possible_slip   | "restarts"  | "See which"
  counted_twice   | "recognize" | "See the histograms"
  cut_steps       | "window"    | "See the window"
  late_servers    | "window"    | "See the window"
}

pub data Caveat { key concern: Concern, text: Text }

pub fn caveats(intake: Intake, stretch: Stretch) -> List<Caveat> {
  Concern.all.filter_map(concern => Caveat {
    concern,
    text: try describe(concern, intake, stretch),
  })
}

fn describe(concern: Concern, intake: Intake, stretch: Stretch) -> Text? {
  included = intake.sources.filter(source => source.series.is_included)
  match concern {
    :unread => {
      count = try any_of(intake.problems.size)
      "Left out {count.with_noun("part")} of the paste."
    }
    :unplaced => {
      servers = Set.of(included.filter(source => source.is_unplaced).map(source => source.server))
      if servers.size < 2 { return none }
      "Some histograms have no “instance” label, so each set of labels was taken for a server. "
        + "If they're one server's, a “server” line above them will let restarts and new labels be seen."
    }
    :joined_rows => {
      servers = Set.of(included.filter(it => it.has_joined_rows).map(it => it.server)).keys()
      names = try list_servers(servers, server => Text(intake.servers[server]))
      "Some CSV rows are only estimates, so they were joined into wider buckets: {names}. "
        + "A download with the common buckets set to Exact may give a narrower answer."
    }
    :guessed => {
      count = try any_of(intake.guesses())
      "This rests on {count.with_noun("guess", "guesses")} about what the counts mean."
    }
    :possible_slip => {
      count = try any_of(included.sum(source => source.slips.size))
      "{count.with_noun("restart")} might be a slip in the counts."
    }
    :counted_twice => {
      servers = overlapping_servers(intake.sources, stretch.window())
      names = try list_servers(servers, server => Text(intake.servers[server]))
      "Uploads may be counted twice, since a table overlaps its server's scrapes: {names}."
    }
    :cut_steps => {
      count =
        try any_of(tally(included.map(source => source.series), stretch.window(), :cut_by_window))
      "Left out {uploads(count)} that may have been in the window or outside it."
    }
    :late_servers => describe_latecomers(intake, stretch)
  }
}

fn describe_latecomers(intake: Intake, stretch: Stretch) -> Text? {
  late = try list_servers(
    latecomers(intake.sources, stretch.window()),
    it => "{intake.servers[it.server]} at {stretch.label(it.at)} ({uploads(it.count)})",
  )

  "Left out uploads that may belong in the window, since a server's first snapshot came after it "
    + "opened: {late}."
}

const servers_named = 3

fn list_servers<T>(servers: [T], name_of: fn(T) -> Text) -> Text? {
  if servers.is_empty() { return none }
  var parts = servers.first_items(servers_named).map(it => name_of(it))
  if servers.size > servers_named {
    parts.push("and {(servers.size - servers_named).with_noun("more server")}")
  }

  parts.join(", ")
}

fn any_of(count: Int) -> Int? {
  if count == 0 { none } else { count }
}
