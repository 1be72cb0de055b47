// Builds the clock that the command line describes.
import tzdata
import zone { Zone }
import ./clock { Clock, Offset, Reading, Span }
import ./readings
import ./refusal { Refusal }

// One use of `--change WHEN=OFFSET`. `reading` is what the clock reaches just as it's changed.
data WrittenChange { text: Text, reading: Reading, offset: Offset }

fn parse_change(text: Str) -> WrittenChange? {
  (when, offset) = text.cut('=')
  WrittenChange {
    text,
    reading: try readings.parse(when),
    offset: try readings.parse_offset(try offset),
  }
}

// The changes may be given in any order.
pub fn from_changes(offset_text: Str, change_texts: [Text]) -> Clock {
  first_offset = readings.parse_offset(offset_text)
    else fail Refusal("--offset {offset_text}: expected an offset from UTC, as in +01:00 or -05:00")
  changes = change_texts.map(text => {
    parse_change(text)
      else fail Refusal("--change {text}: expected WHEN=OFFSET, as in 2026-03-29T02:00=+02:00")
  })

  // Two changes can share a reading only if the clock goes back first, to the lower offset.
  var built = Clock(first_offset)
  for change in changes.sorted_by(change => (change.reading, change.offset)) {
    // This usually means that --offset was given as the offset after the change.
    if change.offset == built.last_offset() {
      fail Refusal(
        "--change {change.text}: the clock already has that offset"
          + " (--offset is the one before the earliest change)"
      )
    }

    if not built.add_change(change.reading - built.last_offset(), change.offset) {
      fail Refusal("--change {change.text}: it touches time that another change skips or repeats")
    }
  }

  built
}

// The clock of a zone such as Europe/Berlin. It has only the changes in `needed`.
fn from_zone(name: Str, needed: Span) -> Clock {
  rules = tzdata.load(name)
    else fail Refusal("--zone {name}: no such time zone: expected a name such as Europe/Berlin")
  from_rules(name, rules, needed)
}

fn from_rules(name: Str, rules: Zone, needed: Span) -> Clock {
  require Moment.checked_from_seconds(needed.end) is not none

  // The clock has the zone's offset at every second that's needed, so it misses no change.
  claim if succeeds {
    every instant in needed.start..=needed.end {
      result.offset_at(instant) == rules.offset_at(Moment.from_seconds(instant)).seconds
    }
  }

  var now = Moment.from_seconds(needed.start)
  var built = Clock(rules.offset_at(now).seconds)
  while rules.next_change(now) is some(at) and at.seconds() <= needed.end {
    invariant every change in built.changes { change.at <= now.seconds() }
    invariant built.last_offset() == rules.offset_at(now).seconds
    invariant every instant in needed.start..=now.seconds() {
      built.offset_at(instant) == rules.offset_at(Moment.from_seconds(instant)).seconds
    }

    if at != Moment.from_seconds(at.seconds()) { panic("the tz database has only whole seconds") }
    now = at
    offset = rules.offset_at(at).seconds
    if offset == built.last_offset() { continue }  // Only its abbreviation changed.
    if not built.add_change(at.seconds(), offset) {
      fail Refusal("--zone {name}: its change at {at} is too close to the one before")
    }
  }

  built
}

// There's no default, since a report for the wrong clock would look just like a right one.
pub fn choose(zone: Text?, offset: Text?, changes: [Text], needed: Span) -> Clock {
  match (zone, offset) {
    (some(name), none) if changes.is_empty() => from_zone(name, needed)
    (some(_), _) => fail Refusal("--zone can't be combined with --offset or --change")
    (none, some(text)) => from_changes(text, changes)
    (none, none) => fail Refusal("the clock is needed: give --zone, or --offset and any --change")
  }
}
