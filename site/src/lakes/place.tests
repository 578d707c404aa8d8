import ../geometry/coast { Coast }

test "a place's code leads back to it" (stop: Stop, seed: u32, formation: Formation) {
  sketch = Sketch.from_stroke(Coast.of(stop.lake().shore).points)
  for place in [Place.stop(stop), Place.wild(seed, formation), Place.drawn(sketch, formation)] {
    expect Place.from_code(place.code()) == place
  }
}

test "a code that's damaged leads nowhere" {
  code = each("", "atlantis", "wild.square", "wild.blob.1", "wild.kite.-1", "wild.kite.4294967296")
  expect Place.from_code(code) is none
}

test "a wild lake that's offered has fits to find" {
  place = good_wild_place(each(0, 500, u32.max_value()), each(built_in))
  expect 1 <= survey(place.lake()).entries.size <= 8
}
