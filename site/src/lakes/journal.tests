import ../samples { canal, upright_square }

const here = Place.stop(:nursery)

fn chart() -> Logbook {
  Logbook(canal(), [upright_square(-2000), upright_square(2000)])
}

test "saved finds that don't fit, or are repeated, aren't counted" {
  var journal = Journal {}
  journal.pages[here.code()] = Page {
    finds: [upright_square(0, y: 900), upright_square(2000), upright_square(2000)],
    is_complete: true,
  }

  var logbook = chart()
  journal.restore(here, edit logbook)
  expect logbook.entries.map(it => it.is_found) == [false, true]
}

test "two tabs' finds are both kept" {
  var journal = Journal {}
  for x in [2000, -2000] {
    var logbook = chart()
    _ = logbook.restore(upright_square(x))
    journal.write(here, logbook)
  }

  expect journal.page(here)
    == Page { finds: [upright_square(-2000), upright_square(2000)], is_complete: true }
  expect journal.page(Place.stop(:mussels)) == Page {}
}

test "finds come back as they were, whether or not they were advertised" {
  var logbook = chart()
  for x in [500, 2100, -500] { _ = logbook.restore(upright_square(x)) }
  var journal = Journal {}
  journal.write(here, logbook)
  expect journal.restored(here, chart()).entries.map(it => (it.pose.x, it.is_found))
    == [(-2000, false), (2000, true), (500, true), (-500, true)]
  expect not journal.page(here).is_complete
}
