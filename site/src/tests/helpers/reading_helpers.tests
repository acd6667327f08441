// What's read from a paste, before any stage has seen it.
import ../../reading/paste { read_paste }

// Each snapshot's server and counts.
pub fn counts_read(text: Str) -> List<Text> {
  read_paste(text).snapshots.map(it => "{it.server}: {it.counts.map(n => "{n}").join(" ")}")
}

pub fn problems_in(text: Str) -> List<Text> {
  read_paste(text).problems.map(it => "{it.line}: {it.message}")
}

pub fn problem_lines(text: Str) -> List<Int> { read_paste(text).problems.map(it => it.line) }
