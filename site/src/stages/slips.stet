// Finds the restarts that might be slips in the paste. Such a step still counts from zero, so it
// may bring in all of its server's old uploads.
import ../rules/counters { Seconds, Step, any_fell }
import ./histories { History }
import ./runs { Recognized }
import ./server_restarts { ServerScrapes }

pub type Slip =
  // A mistyped count looks the same.
  | only_a_bucket_fell
  // Lost lines or a mistyped edge look like new edges, and counts per interval have no total to
  // fall.
  | no_total_fell
  // It counts from zero on the evidence of other histograms, and outgrew its server's last scrape.
  | may_hold_older
  // The clock times may have been put in the wrong order.
  | fell_once_sorted

// They're kept by the time at which the step ends. `steps` has one for each of the run's own
// samples, or none if its edges can't be used.
pub fn find_slips(
  history: History,
  run: Recognized,
  steps: [Step],
  server: ServerScrapes,
) -> Map<Seconds, Slip> {
  var slips = Map<Seconds, Slip>()
  if not run.is_running() { return slips }
  for i in run.first_own..run.samples.size {
    sample = run.samples[i]
    step: read Step? = steps.get(i - run.first_own)
    if sample.counts.sum() < total_before(run, i) {
      is_marked_row = sample.follows_restart and not run.is_scraped
      if step is not none and history.is_order_in_doubt and not is_marked_row {
        slips[sample.at] = :fell_once_sorted
      }
    } else if run.is_scraped and step is some(own) and may_hold_older(own, server) {
      slips[sample.at] = :may_hold_older
    } else if unexplained_restart(run, i) is some(slip) and not history.arrivals.has(sample.at) {
      slips[sample.at] = slip
    }
  }

  slips
}

// The running total at the histogram's snapshot before sample `i`, whatever its edges were.
fn total_before(run: Recognized, i: Int) -> Int {
  if i > 0 { return run.samples[i - 1].counts.sum() }
  if run.earlier is some(last) and last.is_running { last.sample.counts.sum() } else { 0 }
}

fn may_hold_older(step: Step, server: ServerScrapes) -> Bool {
  from = step.from else return false
  (step.kind == :appeared or server.restarts.any_within(from, step.to))
    and step.total() > server.sum_before(step.to)
}

// Why sample `i` counts from zero though its total didn't fall, if nothing says that it restarted.
fn unexplained_restart(run: Recognized, i: Int) -> Slip? {
  sample = run.samples[i]
  if sample.follows_restart { return none }
  if i > 0 {
    return if any_fell(run.samples[i - 1].counts, sample.counts) {
      :only_a_bucket_fell
    } else {
      none
    }
  }

  // Nothing was carried on, so the run before had other edges or wasn't of running totals.
  (last, spans) = (try run.earlier, try run.spans)
  might_carry_on = if last.is_running { last.sample.counts.sum() > 0 } else { last.spans == spans }
  if might_carry_on { :no_total_fell } else { none }
}
