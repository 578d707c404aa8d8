// The shapes that a player has made or been sent.
import ../rules/formation { Formation }

const most_shapes = 5

// Puts a shape at the front, unless it's there already. The five formations are never put there.
pub fn shelved(shelf: [Formation], formation: Formation) -> List<Formation> {
  claim if formation is :own(_) and not shelf.has(formation) {
    result == [formation] + shelf[..min(shelf.size, 4)]
  } else {
    result == shelf
  }

  if formation is not :own(_) or shelf.has(formation) { return shelf.list() }
  [formation] + shelf[..min(shelf.size, most_shapes - 1)]
}

// Saved codes aren't trusted, so each is put on the shelf again, from the oldest on.
pub fn read_shelf(codes: [Text]) -> List<Formation> {
  claim result.size <= 5 and every i, shape in result {
    shape is :own(_) and every earlier in 0..i { result[earlier] != shape }
  }

  var shelf = List<Formation>()
  for code in reverse codes {
    if Formation.from_code(code) is some(formation) { shelf = shelved(shelf, formation) }
  }

  shelf
}
