// What the claims of Thinner and TrackThinner have in common. Each keeps its streams, which are
// channels or tracks, in a map by name. None of this is compiled.

// Whether every stream but the one called `name` is just as it was in `before`.
pub spec fn only_changed<Stream>(
  streams: Map<Text, Stream>,
  name: Str,
  before: Map<Text, Stream>,
) -> Bool {
  every other: Text {
    other == name or identical(streams.get(other), before.get(other))
  }
}

pub spec fn have_same_names<Stream>(streams: Map<Text, Stream>, others: Map<Text, Stream>) -> Bool {
  every name: Text { streams.has(name) == others.has(name) }
}

// Whether all that's listed names an open stream, and nothing names the same one twice.
pub spec fn could_list<Stream, Kept>(streams: Map<Text, Stream>, listed: [(Text, Kept)]) -> Bool {
  every later in 0..listed.size {
    streams.has(listed[later].0)
      and every earlier in 0..later { listed[earlier].0 != listed[later].0 }
  }
}

// The point or keyframe that's listed under `name`, if any is.
pub spec fn listed_under<Kept>(listed: [(Text, Kept)], name: Str) -> Kept? {
  listed[try listed.find_where(pair => pair.0 == name)].1
}
