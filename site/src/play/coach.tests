import ../rules/samples { canal, upright_square }

test "a find that wasn't advertised is announced as such, and the rest are counted" {
  var logbook = Logbook(canal(), [upright_square(-2000), upright_square(2000)])
  verdict = logbook.record(upright_square(0))
  expect advice(logbook, School(:square), verdict, none, false)
    == "You found a square that wasn't on the chart! 2 more to go."
}
