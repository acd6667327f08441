// Works out what a series' numbers mean, and says how sure it is.
import ../reading/snapshot { Format, Layout, Unit }
import ../rules/bucket { Count }
import ../rules/counters { Sample, any_fell, per_bucket }

pub table Shape | label: Str {
  separate      | "Separate counts"
  cumulative    | "Cumulative"
}

pub table Counting | label: Str {
  running          | "Running totals"
  per_interval     | "Per interval"
}

// What's `stated` in the paste can't be overruled, and a `guess` is worth checking.
pub type Basis = stated | chosen | clear | guess

pub data Finding<T> { value: T, basis: Basis, reason: Text }

pub fn Finding.unless_chosen<T: Copy + Owned>(take self, choice: T?) -> Finding<T> {
  if @basis != :stated and choice is some(value) {
    return Finding { value, basis: :chosen, reason: "You chose this." }
  }

  self
}

// The guess is the unit that puts the last edge between a fifth of a second and a few minutes.
pub fn find_unit(layout: Layout) -> Finding<Unit> {
  if layout.unit is some(value) {
    return Finding { value, basis: :stated, reason: "The paste says so." }
  }

  last = layout.edges.last() else 0.0
  value = Unit.all.last_where(unit => last * F64(unit.nanos) <= 200e9) else Unit.nanoseconds
  Finding {
    value,
    basis: :guess,
    reason: "No unit is given, and the last edge is {last.without_exponent().trim_suffix(".0")}.",
  }
}

// It goes by most of the rows, so that one slip doesn't change how all the others are read.
pub fn find_shape(format: Format, rows: [List<Count>]) -> Finding<Shape> {
  if format == :csv {
    return Finding { value: :separate, basis: :stated, reason: "A CSV's always are." }
  }

  if format != :plain_table {
    return Finding { value: :cumulative, basis: :stated, reason: "That's what “le” means." }
  }

  used = rows.filter(row => row.any(count => count > 0))
  if used.is_empty() {
    return Finding { value: :separate, basis: :clear, reason: "Every count is 0." }
  }

  rising = used.filter(row => per_bucket(row) is not none)
  falling = used.size - rising.size
  if rising.size > falling {
    is_clear = falling * 10 <= used.size and rising.count(levels_off) * 2 > rising.size
    reason = "The counts only climb in {rising.size} of {used.size.with_noun("row")}."
    Finding { value: :cumulative, basis: clear_if(is_clear), reason }
  } else {
    reason = "The counts dip in {falling} of {used.size.with_noun("row")}."
    Finding { value: :separate, basis: clear_if(rising.size * 10 <= used.size), reason }
  }
}

// Separate counts can rise along a row too, but they seldom climb and then end on a plateau. A row
// that's flat or nearly empty could be either.
fn levels_off(row: List<Count>) -> Bool {
  [first, .., before, last] = row else return false
  last >= 20 and (last - first) * 10 > last and (last - before) * 10 <= last
}

// `samples` have a separate count for each bucket.
pub fn find_counting(format: Format, samples: [Sample]) -> Finding<Counting> {
  if format == :prometheus {
    return Finding { value: :running, basis: :stated, reason: "Prometheus's always are." }
  }

  if samples.any(sample => sample.follows_restart) {
    return Finding { value: :running, basis: :stated, reason: "A row is marked “restart”." }
  }

  if samples.size < 2 {
    return Finding { value: :running, basis: :clear, reason: "There's only one snapshot to go by." }
  }

  var grew = 0, fell = 0
  for i in 1..samples.size {
    (before, after) = (samples[i - 1].counts, samples[i].counts)
    if any_fell(before, after) { fell += 1 } else if before != after { grew += 1 }
  }

  counting_from(grew, fell)
}

fn counting_from(grew: Int, fell: Int) -> Finding<Counting> {
  changes = grew + fell
  basis = clear_if(changes >= 3 and min(grew, fell) * 4 <= changes)
  if changes == 0 {
    Finding { value: :running, basis, reason: "The counts never change." }
  } else if grew >= fell {
    Finding {
      value: :running,
      basis,
      reason: "The totals grow in {grew} of {changes.with_noun("step")}.",
    }
  } else {
    Finding {
      value: :per_interval,
      basis,
      reason: "A bucket falls in {fell} of {changes.with_noun("step")}.",
    }
  }
}

fn clear_if(is_clear: Bool) -> Basis {
  if is_clear { :clear } else { :guess }
}
