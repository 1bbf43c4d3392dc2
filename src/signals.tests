const everything = Signals { postponement: true, recall: true, start: true }

test "a postponement beats a recall, which beats a start" {
  expect everything.winner() == :postponement
  expect Signals { postponement: true, start: true }.winner() == :postponement
  expect Signals { recall: true, start: true }.winner() == :recall
  expect Signals.only(:start).winner() == :start
  expect Signals {}.winner() is none
}

test "a signal answers its own requests, and those for a start" {
  expect everything.left_after(none) == everything
  expect everything.left_after(:start) == Signals { postponement: true, recall: true }
  expect everything.left_after(:recall) == Signals.only(:postponement)
  expect everything.left_after(:postponement) == Signals.only(:recall)
}

test "a countdown's signals answer the requests for a start, and no others" {
  given = each(Sound.resume, Sound.warning, Sound.preparatory, Sound.one_minute)
  expect everything.left_after(given) == Signals { postponement: true, recall: true }
}
