// Builds the clock that the command line describes.
import ./clock { Clock, Offset, Reading }
import ./readings
import ./refusal { Refusal }

// One use of `--change WHEN=OFFSET`. `reading` is what the clock reaches just as it's changed.
data WrittenChange { text: Text, reading: Reading, offset: Offset }

fn parse_change(text: Str) -> WrittenChange? {
  (when, offset) = text.cut('=')
  WrittenChange {
    text,
    reading: try readings.parse(when),
    offset: try readings.parse_offset(try offset),
  }
}

// The changes may be given in any order.
pub fn from_changes(offset_text: Str, change_texts: [Text]) -> Clock {
  first_offset = readings.parse_offset(offset_text)
    else fail Refusal("--offset {offset_text}: expected an offset from UTC, as in +01:00 or -05:00")
  changes = change_texts.map(text => {
    parse_change(text)
      else fail Refusal("--change {text}: expected WHEN=OFFSET, as in 2026-03-29T02:00=+02:00")
  })

  var built = Clock(first_offset)
  for change in changes.sorted_by(change => change.reading) {
    // This usually means that --offset was given as the offset after the change.
    if change.offset == built.last_offset() {
      fail Refusal(
        "--change {change.text}: the clock already has that offset"
          + " (--offset is the one before the earliest change)"
      )
    }

    if not built.add_change(change.reading - built.last_offset(), change.offset) {
      fail Refusal("--change {change.text}: it touches time that another change skips or repeats")
    }
  }

  built
}
