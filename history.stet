// What the claims say of a list of readings or of samples. None of this is compiled.

// A reading or a sample.
internal trait Timed {
  spec time(self) -> Int
}

pub spec fn is_in_order<Item: Timed>(history: [Item]) -> Bool {
  every later in 0..history.size {
    every earlier in 0..later { history[earlier].time() < history[later].time() }
  }
}

// The history with `latest` at its end, if there is one.
pub spec fn appended<Item>(history: [Item], latest: Item?) -> [Item] {
  if latest is some(item) { history + [item] } else { history }
}
