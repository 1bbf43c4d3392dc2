test "a Duration stops growing at max_micros" {
  expect (max_micros * 1us).micros() == max_micros
  expect max_micros * 1us + 1us == max_micros * 1us
}

test "beats fit in a Duration right up to its end" {
  quarter = max_micros / 4 * 1us
  expect fits_in_duration(4, quarter)
  expect not fits_in_duration(5, quarter) and not fits_in_duration(4, quarter + 1us)
}
