// The values of a route's parameters.

import ./path { Segment }
import ./shape { Step, number_in }

// Text is decoded, and has no zero byte in it or after it.
pub type Value =
  // For an int or a range.
  | int(Int)
  // For text or a uuid. It may hold a slash that was escaped.
  | text(Segment)
  // For a rest. They aren't joined, since an escaped slash would then look like a real one.
  | segments(List<Segment>)

pub data Param { name: Str, value: Value }

// Returns the parameters of a path that fits the shape, from left to right.
pub fn read_params(shape: [Step], segments: [Segment]) -> List<Param> {
  from shape

  var params = List<Param>()
  for at, step in shape {
    :param(name, kind) = step else continue
    value: Value = match kind {
      :int(_) => :int(number_in(segments[at]) else panic("the path fits the shape"))
      :uuid | :text => :text(segments[at])
      :rest => :segments(copy segments[at..])
    }

    params.push(Param { name, value })
  }

  params
}
