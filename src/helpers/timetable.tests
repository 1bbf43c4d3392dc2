// A model of a countdown, which writes it out as a timetable and crosses off each signal on its
// beat.
import ../countdown { Countdown }
import ../signals { Request, Signal }

pub data Timetable { countdown: Countdown?, due: Map<Int, Signal> = Map(), has_flag: Bool = false }

pub fn Timetable.give(edit self, beat: Int, agreed: Request?) -> Signal? {
  if agreed == :postponement or agreed == :recall {
    @due.clear()
    @has_flag = true
    return agreed?.signal()
  }

  if agreed == :start and @due.is_empty() {
    times = @countdown else return :start
    warned = if @has_flag { beat + times.notice } else { beat }
    start = warned + times.warning
    if warned > beat { @due[beat] = :resume }
    @due[warned] = :warning
    @due[start - times.preparatory] = :preparatory
    @due[start - times.one_minute] = :one_minute
    @due[start] = :start
    @has_flag = false
  }

  @due.swap_remove(beat)
}
