// Decides which of a paste's histogram names are counted as upload times.

// What the engineer has said of each name that they've been asked about. It's empty until they
// tick one.
pub type Ticks = Map<Text, Bool>

// `names` has all the paste's histogram names, and whether each is counted.
pub data Selection { is_asked: Bool = false, names: Map<Text, Bool> = Map() }

// `may_mix_names` says that some scrape of a server has histograms of several names, or might have.
pub fn select(names: [Text], may_mix_names: Bool, ticks: Ticks) -> Selection {
  spec has_answered_two = any one in names {
    ticks.has(one) and any other in names { other != one and ticks.has(other) }
  }

  claim result.is_asked
    == (may_mix_names or has_answered_two or any name in names { ticks.get(name) == false })
  claim every name in names {
    result.names.get(name) == (not result.is_asked or ticks.get(name) == true)
  }

  // No edit to the paste lets in a name that was left unticked.
  claim every name, is_ticked in ticks { is_ticked or not result.counts(name) }

  answered = names.filter(name => ticks.has(name))
  is_asked = may_mix_names or answered.any(name => ticks.get(name) == false or name != answered[0])

  var selection = Selection { is_asked }
  for name in names {
    selection.names[name] = not is_asked or ticks.get(name) == true
  }

  selection
}

pub fn Selection.counts(self, name: Str) -> Bool { @names.get(name) == true }

// A table has no name, and always counts.
pub fn Selection.lets_in(self, name: Text?) -> Bool { name.map(it => @counts(it)) else true }

// Until a name is ticked there's no answer, even from tables.
pub fn Selection.is_waiting(self) -> Bool { @is_asked and not @names.any((_, counts) => counts) }

// Adds the names that are being asked about, so that they're remembered when the paste changes. A
// question that was never answered is forgotten.
pub fn Selection.noted_in(self, take ticks: Ticks) -> Ticks {
  if @is_asked and not ticks.is_empty() { @added_to(ticks) } else { ticks }
}

// The ticks after the engineer has ticked or unticked one name.
pub fn Selection.with_tick(self, take ticks: Ticks, name: Str, is_ticked: Bool) -> Ticks {
  var next = @added_to(ticks)
  next[name] = is_ticked
  next
}

fn Selection.added_to(self, take ticks: Ticks) -> Ticks {
  claim every name, counts in @names { result.get(name) == counts }

  for name, counts in @names { ticks[name] = counts }

  ticks
}

// A tick changes whether its own name is counted, and no other's. It can be taken back, since a
// list of several names stays up.
pub proof fn a_tick_changes_only_its_own_name(
  names: [Text],
  may_mix_names: Bool,
  ticks: Ticks,
  name: Text,
  is_ticked: Bool,
) {
  require names.has(name)
  claim if select(names, may_mix_names, ticks) returns before
      and before.is_asked
      and before.with_tick(ticks, name, is_ticked) returns next
      and select(names, may_mix_names, next) returns after {
    after.counts(name) == is_ticked and every other in names {
      other == name or (after.is_asked and after.counts(other) == before.counts(other))
    }
  }
}
