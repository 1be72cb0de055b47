import ./clock { Change }

fn problem(offset: Str, changes: List<Text>) -> Text {
  _ = from_changes(offset, changes) catch refusal { return refusal.messages.join("\n") }
  ""
}

test "a change is given by what the clock reads just before it, in any order" {
  berlin = from_changes("+01:00", ["2026-10-25T03:00=+01:00", "2026-03-29T02:00=+02:00"])
  expect berlin.changes == [
    Change { at: 1_774_746_000, before: 3600, after: 7200 },  // Both are at 01:00 UTC.
    Change { at: 1_792_890_000, before: 7200, after: 3600 },
  ]
}

test "a clock that makes no sense is refused" {
  expect problem("CET", []).starts_with("--offset CET: expected")
  expect problem("+01:00", [each("2026-03-29=+02:00", "2026-03-29T02:00")]).contains("WHEN=OFFSET")
  expect problem("+02:00", ["2026-03-29T02:00=+02:00"]).contains("already has that offset")
  expect problem("+01:00", ["2026-03-29T02:00=+02:00", "2026-03-29T02:30=+03:00"])
    == "--change 2026-03-29T02:30=+03:00: it touches time that another change skips or repeats"
}
