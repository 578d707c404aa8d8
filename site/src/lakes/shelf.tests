import ../samples { dart, made, wedge }

test "the newest five shapes are kept, newest first" {
  shapes = [-3, -2, -1, 1, 2, 3].map(x => made([(0, -3), (3, 0), (x, 3), (-3, -1)]))
  var shelf = List<Formation>()
  for shape in shapes { shelf = shelved(shelf, shape) }
  expect shelf == shapes[1..].reversed()
  expect read_shelf(shelf.map(it => it.code())) == shelf
}

test "a shape that's there already keeps its place, and one of the five is never added" {
  expect shelved([dart(), wedge()], each(wedge(), Formation.kite)) == [dart(), wedge()]
}

test "saved codes that are damaged, repeated or of the five are left out" {
  codes = [dart().code(), "3353", "33555335", Formation.kite.code(), wedge().code(), "33534434"]
  expect read_shelf(codes) == [dart(), wedge()]
}
