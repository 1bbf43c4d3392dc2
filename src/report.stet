// What the command prints.
import time
import unicode
import ./scenario { Scenario }
import ./simulation { Beat }

// A column for each station, and a row for each beat on which any of them gave a signal.
pub type SignalTable { heading: List<Text>, rows: List<List<Text>> = [] }

pub fn SignalTable.new(scenario: Scenario) -> SignalTable {
  var heading: List<Text> = ["beat", "time"]
  for at, name in scenario.names {
    heading.push(if at == scenario.faulty { "{name} (faulty)" } else { name })
  }

  SignalTable { heading }
}

pub fn SignalTable.add(edit self, beat: Beat) {
  if beat.signals.all(given => given is none) { return }
  var row: List<Text> = ["{beat.number}", time.format_duration(beat.time)]
  for given in beat.signals { row.push(given?.label else "-") }
  @rows.push(row)
}

pub fn SignalTable.render(self) -> Text {
  if @rows.is_empty() { return "No station gave a signal.\n" }
  unicode.format_table([@heading] + @rows, [:right, :right])
}
