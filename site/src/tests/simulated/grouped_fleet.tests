// Checks each group's answer against the truth about simulated servers, from the pasted text on.
import ../../breakdown { Breakdown }
import ../../rules/bounds { Share, Target, judge, percentile }
import ../../rules/bucket { Bucket, total }
import ../../rules/by_group { alone }
import ../../rules/helpers { ms }
import ../../rules/window { pool }
import ../../stages/cards { CardId, Choices }
import ../../stages/grouping { Grouping, Groups }
import ../../stages/intake { Intake }
import ../helpers/answer_helpers { intake_of }
import ./fleet_helpers {
  Fleet, Millis, Recorded, Server, all_along, buckets_of, paste_of, placed_inside, scrapes_of,
}

const groupings: List<Grouping> = [
  :server, :edges, :label("version"), :label("status"), :label("job"),
]

// The name of the group that an upload belongs in.
fn real_group(upload: Recorded, fleet: [Server], grouping: Grouping) -> Text {
  match grouping {
    :label(name) =>
      upload.labels.cut_text("{name}=\"").1.map(it => Text(it.cut('"').0)) else "no {name}"
    :edges => upload.edges.map(edge => "{edge}\u{a0}ms").join(", ")
    else => match fleet[upload.server].naming {
      :instance | :server_line => "web-{upload.server}"
      :instance_under_a_line => "eu web-{upload.server}"
      :job => "shared {upload.server}"
    }
  }
}

fn real_percentile(uploads: [Recorded], share: Share) -> Int {
  ms(uploads.map(it => it.time).sorted()[(uploads.size * share).ceil_div(100_000) - 1])
}

fn each_upload(buckets: [Bucket]) -> List<(Int, Int)> {
  buckets.flat_map(it => List.filled(it.count, (Int(it.span.low), Int(it.span.high)))).sorted()
}

fn breakdown_of(intake: Intake, groups: Groups, share: Share) -> Breakdown {
  Breakdown(groups, intake.sources, pool(intake.series(), all_along), share)
}

test "each upload is in its own group and no other" (fleet: Fleet) {
  set_time_limit(120s)
  intake = intake_of(paste_of(scrapes_of(fleet)))
  for grouping in groupings {
    real = placed_inside(fleet, all_along).group_by(it => real_group(it, fleet, grouping))
    rows = breakdown_of(intake, Groups(intake, grouping), 99_000).rows.filter(it => it.uploads > 0)
    expect rows.map(it => Text(it.name)).sorted() == real.keys().sorted()
    for row in rows {
      own = real[row.name]
      expect each_upload(row.buckets) == buckets_of(own) and row.uploads == own.size
      expect row.servers == Set.of(own.map(it => it.server)).size
    }
  }
}

test "a group is only called slower or faster if it really is, by more than the gap" (
  fleet: Fleet,
  share: Share,
) {
  set_time_limit(120s)
  intake = intake_of(paste_of(scrapes_of(fleet)))
  for grouping in groupings {
    real = placed_inside(fleet, all_along).group_by(it => real_group(it, fleet, grouping))
    for baseline in Groups(intake, grouping).all {
      breakdown = breakdown_of(intake, Groups(intake, grouping, baseline: baseline.picked()), share)
      for row in breakdown.rows {
        if row.name == baseline.name or not real.has(row.name) or not real.has(baseline.name) {
          expect breakdown.comparison(row) is none
          continue
        }

        lag = real_percentile(real[row.name], share) - real_percentile(real[baseline.name], share)
        expect match breakdown.comparison(row) {
          some(:slower(gap)) => lag > gap
          some(:faster(gap)) => -lag > gap
          some(:undecided) => true
          none => false
        }
      }
    }
  }
}

test "a group's answer is the one that switching off the others gives" (
  fleet: Fleet,
  share: Share,
  limit: Millis,
  pick: u8,
) {
  set_time_limit(120s)
  text = paste_of(scrapes_of(fleet))
  intake = intake_of(text)
  target = Target { share, limit: ms(limit) }
  groups = Groups(intake, groupings[Int(pick) % groupings.size])
  for row in breakdown_of(intake, groups, share).rows {
    var choices = Map<CardId, Choices>()
    for at, source in intake.sources {
      choices[source.id] = Choices { is_included: groups.all[row.group].members.has(at) }
    }

    series = intake_of(text, choices: choices).series()
    buckets = pool(series, all_along)
    expect series == alone(intake.series(), groups.of_source, row.group)
    expect row.uploads == total(buckets) and row.range == percentile(buckets, share)
    expect row.verdict(target) == judge(buckets, target)
  }
}

test "adding up a group's buckets changes no upload's bucket" (fleet: Fleet) {
  set_time_limit(120s)
  intake = intake_of(paste_of(scrapes_of(fleet)))
  buckets = pool(intake.series(), all_along)
  for grouping in groupings {
    groups = Groups(intake, grouping)
    added_up = groups.add_up(buckets)
    expect Set.of(added_up.map(it => (it.series, it.span))).size == added_up.size
    for row in breakdown_of(intake, groups, 99_000).rows {
      expect each_upload(added_up.filter(it => it.series == row.group)) == each_upload(row.buckets)
    }
  }
}
