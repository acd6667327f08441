// The answer as the page would give it, for tests that need no browser.
import ../../caveats { Concern, caveats }
import ../../edits { Version, follow_edit }
import ../../explaining { verdict_text }
import ../../reading/paste { read_paste }
import ../../rules/bounds { Target, judge }
import ../../rules/bucket { total }
import ../../rules/helpers { ms }
import ../../rules/selection { Ticks }
import ../../rules/window { pool }
import ../../stages/cards { AllChoices, CardId, Choices }
import ../../stages/intake { Intake, take_in }
import ../../stages/stops { usual_stretch }
import ../../work { Work }

pub fn intake_of(text: Str, choices: Map<CardId, Choices> = Map(), ticks: Ticks = Map()) -> Intake {
  take_in(read_paste(text), AllChoices { by_card: choices }, ticks)
}

pub const uploads_ticked: Ticks = Map.of_pairs([("upload_seconds", true)])

// The accepted uploads, and the verdict on 99% within 3 s.
pub fn outcome_of(intake: Intake) -> Text {
  accepted = pool(intake.series(), usual_stretch(intake.sources).window())
  verdict = judge(accepted, Target { share: 99_000, limit: ms(3000) })
  "{total(accepted).with_commas()} | {verdict_text(verdict)}"
}

pub fn warnings_of(intake: Intake) -> List<Text> {
  caveats(intake, usual_stretch(intake.sources)).map(it => it.text.replace("\u{a0}", " "))
}

// The part of a warning that names the servers.
pub fn servers_warned_of(concern: Concern, intake: Intake) -> Text? {
  all = caveats(intake, usual_stretch(intake.sources))
  Text(try (try all.first_where(it => it.concern == concern)).text.cut_text(": ").1)
}

pub fn late_warning(servers: Str) -> Text {
  "Left out uploads that may belong in the window, since a server's first snapshot came after it "
    + "opened: {servers}."
}

// The work after an edit in the paste's field.
pub fn edited(work: Work, text: Str) -> Work {
  next = Work { ..work, text }
  (was, now) = (read_paste(work.text), read_paste(text))
  (before, after) = (take_in(was, work.choices, work.ticks), take_in(now, work.choices, work.ticks))
  follow_edit(
    next,
    Version { text: work.text, unnamed: was.unnamed, sources: before.sources },
    Version { text, unnamed: now.unnamed, sources: after.sources },
  )
}
