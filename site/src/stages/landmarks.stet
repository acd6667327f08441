// How a snapshot is known again after an edit, which may have changed its line and its day.
import ../rules/bucket { Count }
import ../rules/counters { Seconds }
import ./clocks { day }

// A snapshot's time, and the sum of its counts as they're written.
pub data Landmark { at: Seconds, sum: Count }

// Two landmarks with the same key are taken for the same snapshot.
pub data LandmarkKey { time_of_day: Seconds, sum: Count }

pub fn Landmark.key(self) -> LandmarkKey {
  LandmarkKey { time_of_day: @at.floor_mod(day), sum: @sum }
}
