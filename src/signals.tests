const everything = Requests { postponement: true, recall: true, start: true }

test "a postponement beats a recall, which beats a start" {
  expect everything.winner() == :postponement
  expect Requests { postponement: true, start: true }.winner() == :postponement
  expect Requests { recall: true, start: true }.winner() == :recall
  expect Requests.only(:start).winner() == :start
  expect Requests {}.winner() is none
}

test "a signal answers its own requests, and those for a start" {
  expect everything.left_after(none) == everything
  expect everything.left_after(:start) == Requests { postponement: true, recall: true }
  expect everything.left_after(:recall) == Requests.only(:postponement)
  expect everything.left_after(:postponement) == Requests.only(:recall)
}

test "a countdown's signals answer the requests for a start, and no others" {
  given = each(Signal.resume, Signal.warning, Signal.preparatory, Signal.one_minute)
  expect everything.left_after(given) == Requests { postponement: true, recall: true }
}
