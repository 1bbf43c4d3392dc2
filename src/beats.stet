// Lengths of time, and how they're counted in beats.

// A length of time, in beats.
pub type Beats = Int where it >= 0

// The longest time that a Duration holds, which is about 36,000 years. Its arithmetic stops there,
// so any later beats would run together.
pub const max_micros = 1 << 60

// Rounds up, so this is also the number of the first beat at or after a time.
pub fn beats_in(length: Duration, beat: Duration) -> Beats {
  length.micros().ceil_div(beat.micros())
}

// Says whether a Duration can hold this many beats.
pub fn fits_in_duration(count: Int, beat: Duration) -> Bool {
  require beat > 0s
  claim result == (beat.micros() * count <= max_micros)

  count <= max_micros / beat.micros()
}
