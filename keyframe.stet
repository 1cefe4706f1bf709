// What a track returns, and how that's saved and printed.
part of track

import format
import ./history { Timed }

// A sample that was kept: its time, and all of its track's values in the order of the groups.
pub data Keyframe { time: Int, values: List<F64> }

// JSON and every other format write its fields. A line for Json alone wouldn't do, since the others
// would then refuse a type that has its own text, even inside a caller's record.
pub Keyframe is format.Coded

// Other packages can't print a record that holds a list unless it says how.
Keyframe is Shown {
  fn text(self) -> Text { "Keyframe \{ time: {@time}, values: {@values} }" }
}

pub Keyframe is Timed {
  spec fn time(self) -> Int { @time }
}

// One of its values, as that value's own channel sees it.
internal fn Keyframe.reading(self, i: Int) -> Reading {
  require 0 <= i < @values.size

  claim result.time == @time

  Reading { time: @time, value: @values[i] }
}
