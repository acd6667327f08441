// Turns a server's snapshots into the requests that it served between them.
import ./bucket { Count }

// Seconds since the start of 1970, in UTC.
pub type Seconds = Int

// One snapshot, with a count for each bucket. `follows_restart` is for a restart that the paste
// declares or another histogram shows, since these counts may already have outgrown it.
pub data Sample { at: Seconds, counts: List<Count>, follows_restart: Bool = false }

pub type StepKind = first | ordinary | restart | new_edges | appeared

// The requests between two snapshots. Nobody knows when a server's first one began counting.
pub data Step { from: Seconds?, to: Seconds, kind: StepKind, counts: List<Count> }

pub fn Step.total(self) -> Count { @counts.sum() }

pub fn Step.follows_restart(self) -> Bool { @kind is :restart | :new_edges | :appeared }

// Undoes counts that each include all the faster buckets. Such counts can't fall along a row.
pub fn per_bucket(cumulative: [Count]) -> List<Count>? {
  claim never panics
  claim (result is none) == any i in 1..cumulative.size { cumulative[i] < cumulative[i - 1] }
  claim if result is some(counts) {
    counts.size == cumulative.size
      and every i in 0..counts.size { counts[..i + 1].sum() == cumulative[i] }
  }

  var counts = List<Count>(), so_far = 0
  for count in cumulative {
    if count < so_far { return none }
    counts.push(count - so_far)
    so_far = count
  }

  counts
}

// Running totals only grow, so one bucket that fell is enough, even if the total rose.
pub fn any_fell(before: [Count], after: [Count]) -> Bool {
  require before.size == after.size
  claim result == any i in 0..after.size { after[i] < before[i] }

  after.size.any_below(i => after[i] < before[i])
}

// What running totals say was served between two snapshots. After a restart they began again from
// zero, so all that the later one holds is new.
pub fn step_between(before: Sample, after: Sample) -> Step {
  require before.counts.size == after.counts.size
  claim never panics
  claim result.from == before.at and result.to == after.at
  claim result.counts.size == after.counts.size

  spec has_restarted = after.follows_restart
    or any i in 0..after.counts.size { after.counts[i] < before.counts[i] }

  claim if has_restarted { result.kind == :restart and result.counts == after.counts }
  claim if not has_restarted {
    result.kind == :ordinary
      and every i, count in result.counts { before.counts[i] + count == after.counts[i] }
  }

  // A restart never makes a count negative, and never makes up requests.
  claim every i, count in result.counts { 0 <= count <= after.counts[i] }

  if after.follows_restart or any_fell(before.counts, after.counts) {
    return Step { from: before.at, to: after.at, kind: :restart, counts: after.counts }
  }

  counts = List<Count>.filled_by(after.counts.size, i => after.counts[i] - before.counts[i])
  Step { from: before.at, to: after.at, kind: :ordinary, counts }
}

// When some counts are known to have stood at zero. That's at the last snapshot with other edges,
// since changing them takes a restart, or at the last scrape before the histogram appeared.
pub type Zero = unknown | other_edges(Seconds) | absent(Seconds)

// Makes one step for each sample.
pub fn steps(samples: [Sample], are_running: Bool, zero: Zero) -> List<Step> {
  require every sample in samples { sample.counts.size == samples[0].counts.size }
  claim never panics
  claim result.size == samples.size
  claim if samples.size > 0 {
    result[0].counts == samples[0].counts and result[0].to == samples[0].at and match zero {
      :unknown => result[0].from is none and result[0].kind == :first
      :other_edges(at) => result[0].from == at and result[0].kind == :new_edges
      :absent(at) => result[0].from == at and result[0].kind == :appeared
    }
  }

  claim every i in 1..samples.size {
    if are_running {
      result[i] == step_between(samples[i - 1], samples[i])
    } else {
      result[i].kind == :ordinary and result[i].counts == samples[i].counts
    }
  }

  // Each later step begins just where the one before it ended, whichever way the counts are kept.
  claim every i in 1..samples.size {
    result[i].from == samples[i - 1].at and result[i].to == samples[i].at
  }

  claim every i, step in result { step.counts.size == samples[i].counts.size }

  List.filled_by(samples.size, i => {
    sample = samples[i]
    if i == 0 {
      match zero {
        :unknown => Step { from: none, to: sample.at, kind: :first, counts: sample.counts }
        :other_edges(from) => Step { from, to: sample.at, kind: :new_edges, counts: sample.counts }
        :absent(from) => Step { from, to: sample.at, kind: :appeared, counts: sample.counts }
      }
    } else if are_running {
      step_between(samples[i - 1], sample)
    } else {
      Step { from: samples[i - 1].at, to: sample.at, kind: :ordinary, counts: sample.counts }
    }
  })
}

// Until there's a restart, no request is lost or counted twice: the steps up to any snapshot add up
// to its running total, in every bucket.
pub proof fn steps_add_up(samples: [Sample], zero: Zero, bucket: Int) {
  require every sample in samples { sample.counts.size == samples[0].counts.size }
  require samples.size > 0 and 0 <= bucket < samples[0].counts.size
  claim if steps(samples, true, zero) returns made {
    every last in 0..samples.size {
      if every i in 0..=last { made[i].kind != :restart } {
        made[..last + 1].sum(step => step.counts.get(bucket) else 0) == samples[last].counts[bucket]
      }
    }
  }
}
