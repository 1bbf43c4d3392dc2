// The terms in which standing down is claimed of a whole run. The faulty station's signals can
// differ from the history, so it has a log of its own, with an entry for each beat.
import ./signals { Signal, cancels }

// Whether one station was in touch on a beat, and the signal that it gave.
pub data LogEntry { is_in_touch: Bool, given: Signal? }

// Says whether that station has been out of touch, and hasn't since given a postponement or a
// recall while in touch.
pub spec fn has_stood_down(log: [LogEntry]) -> Bool {
  any beat, entry in log {
    not entry.is_in_touch and every later in beat..log.size {
      not (log[later].is_in_touch and cancels(log[later].given))
    }
  }
}
