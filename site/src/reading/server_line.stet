// The server line that's in force, which says whose the snapshots under it are.

pub type ServerLine =
  // Tables are numbered, and scrapes go by their labels.
  | absent
  // Nothing has come under it yet.
  | fresh(name: Text)
  | in_use(name: Text, has_table: Bool)
  // A prompt has ended it for tables, though not for scrapes.
  | after_prompt(name: Text, has_table: Bool)
  // A stray line may have been the next server's, so tables and scrapes are both left out.
  | in_doubt

// `words` are those after "server".
pub fn ServerLine.new(words: [Str]) -> ServerLine {
  if words.is_empty() { :absent } else { :fresh(words.map(word => Text(word)).join(" ")) }
}

// A table that's left out for a prompt doesn't count, so the line goes on naming scrapes.
pub fn ServerLine.note_table(edit self) {
  if self is :fresh(name) | :in_use(name, false) { self = :in_use(name, true) }
}

pub fn ServerLine.note_scrape(edit self) {
  if self is :fresh(name) { self = :in_use(name, false) }
}

pub fn ServerLine.end_for_tables(edit self) {
  if self is :in_use(name, has_table) { self = :after_prompt(name, has_table) }
}

// Until a server line has something under it, no line can be the next one.
pub fn ServerLine.has_been_used(self) -> Bool { self is not :absent | :fresh(_) }

// It names the scrapes under it, unless it has a table of its own.
pub fn ServerLine.name_for_scrapes(self) -> Str {
  match self {
    :fresh(name) | :in_use(name, false) | :after_prompt(name, false) => name
    else => ""
  }
}
