part of histories

pub proof fn unticked_counts_are_set_apart(a: [Snapshot], b: [Snapshot], selection: Selection) {
  require a.size == b.size
    and every i in 0..a.size { is_same_unless_unticked(a[i], b[i], selection) }
  claim if place(a, selection) returns one and place(b, selection) returns other {
    identical(one.counted, other.counted) and identical(one.schedules, other.schedules)
  }

  if place(a, selection) returns _ and place(b, selection) returns _ {
    prove identical(sightings_of(a), sightings_of(b))
    spec times = place_in_time(sightings_of(a))
    same_are_counted(with_times(a, times), with_times(b, times), selection)
  }
}

proof fn same_are_counted(a: [Timed], b: [Timed], selection: Selection) {
  require a.size == b.size and every i in 0..a.size {
    (a[i].at, a[i].is_apart, a[i].kept_number) == (b[i].at, b[i].is_apart, b[i].kept_number)
      and is_same_unless_unticked(a[i].snapshot, b[i].snapshot, selection)
  }

  claim if counted_in(a, selection) returns one and counted_in(b, selection) returns other {
    identical(one, other)
  }

  if a.size > 0 {
    same_are_counted(a[..a.size - 1], b[..b.size - 1], selection)
  }
}
