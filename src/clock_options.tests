import ./clock { Change }

fn problem(offset: Str, changes: List<Text>) -> Text {
  _ = from_changes(offset, changes) catch refusal { return refusal.messages.join("\n") }
  ""
}

test "a change is given by what the clock reads just before it, in any order" {
  berlin = from_changes("+01:00", ["2026-10-25T03:00=+01:00", "2026-03-29T02:00=+02:00"])
  expect berlin.changes == [
    Change { at: 1_774_746_000, before: 3600, after: 7200 },  // Both are at 01:00 UTC.
    Change { at: 1_792_890_000, before: 7200, after: 3600 },
  ]
}

test "two changes at the same reading are accepted in either order" {
  changes: List<Text> = ["2026-03-01T02:00=+00:00", "2026-03-01T02:00=+02:00"]
  built = from_changes("+01:00", each(changes, changes.reversed()))
  expect built.changes.map(change => Int(change.after)) == [0, 7200]
}

test "a clock that makes no sense is refused" {
  expect problem("CET", []).starts_with("--offset CET: expected")
  expect problem("+01:00", [each("2026-03-29=+02:00", "2026-03-29T02:00")]).contains("WHEN=OFFSET")
  expect problem("+02:00", ["2026-03-29T02:00=+02:00"]).contains("already has that offset")
  expect problem("+01:00", ["2026-03-29T02:00=+02:00", "2026-03-29T02:30=+03:00"])
    == "--change 2026-03-29T02:30=+03:00: it touches time that another change skips or repeats"
}

test "a zone gives the same clock as its changes written out" {
  year_2026 = Span { start: 1_767_225_600, end: 1_798_761_600 }
  written = from_changes("+01:00", ["2026-03-29T02:00=+02:00", "2026-10-25T03:00=+01:00"])
  named = from_zone("Europe/Berlin", year_2026)
  expect named.first_offset == written.first_offset and named.changes == written.changes
}

test "a zone that only renames its time has no change" {
  // On 2016-09-07, Turkey's summer time became its standard time.
  september_2016 = Span { start: 1_472_688_000, end: 1_475_280_000 }
  expect from_zone("Europe/Istanbul", september_2016).changes == []
}

test "every zone makes a clock from 1800 to 2050, which agrees with it" {
  needed = Span { start: -5_364_662_400, end: 2_524_608_000 }
  for name in tzdata.names() {
    built = from_zone(name, needed)
    rules = tzdata.load(name) else panic("the name was listed")
    for instant in needed.start..needed.end by 1000 * 86_400 {
      expect built.offset_at(instant) == rules.offset_at(Moment.from_seconds(instant)).seconds
    }
  }
}
