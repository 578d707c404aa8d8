import ../search/survey { survey }

// These were counted on a plot of each lake. If they change, so has the generator, and the finds
// that players have saved no longer fit.
test "the voyage begins with single squares, and goes on to several fits" {
  expect Stop.all.map(stop => survey(stop.lake()).entries.size) == [1, 1, 3, 4, 3, 5, 6, 6, 7]
}

test "the voyage ends" {
  expect Stop.nursery.next() == Stop.mussels and Stop.kraken.next() is none
}
