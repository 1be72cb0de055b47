fn minutes(text: Str) -> List<Int> { parse_field(:minute, text).values }

test "numbers, lists, ranges and steps" {
  expect minutes("07") == [7]
  expect minutes("*").size == 60
  expect minutes("30,5,5") == [5, 30]
  expect minutes("57-59") == [57, 58, 59]
  expect minutes("*/25") == [0, 25, 50]
  expect minutes("*/90") == [0]
  expect minutes("3-20/8,1-4") == [1, 2, 3, 4, 11, 19]
  expect parse_field(:day_of_month, "*/10").values == [1, 11, 21, 31]
  expect parse_field(:month, "*/6").values == [1, 7]
}

// The proof of `expand` starts after the parser, so this writes a field out and counts it by hand.
data WrittenTerm { form: Form, a: u8, b: u8, step: u8 }
type Form = number | range | stepped_range | star | stepped_star

test "a field that's written out names the values that it should" (
  kind: FieldKind,
  first: WrittenTerm,
  more: List<WrittenTerm>,
) {
  var texts = List<Text>(), named = Set<Int>()
  for term in [first] + more {
    count = kind.high - kind.low + 1
    low = kind.low + min(term.a % count, term.b % count)
    high = kind.low + max(term.a % count, term.b % count)
    step = Int(term.step) + 1
    (from, to, stride) = match term.form {
      :number => (high, high, 1)
      :range => (low, high, 1)
      :stepped_range => (low, high, step)
      :star => (kind.low, kind.high, 1)
      :stepped_star => (kind.low, kind.high, step)
    }

    for value in from..=to by stride { named.add(value) }
    texts.push(match term.form {
      :number => "{high}"
      :range => "{low}-{high}"
      :stepped_range => "{low}-{high}/{step}"
      :star => "*"
      :stepped_star => "*/{step}"
    })
  }

  field = parse_field(kind, texts.join(","))
  expect field.values == named.keys().sorted()
  expect field.starts_with_star == (first.form is :star | :stepped_star)
}

test "each field has its own range" {
  (kind, low, high) = each(
    (FieldKind.minute, 0, 59),
    (FieldKind.hour, 0, 23),
    (FieldKind.day_of_month, 1, 31),
    (FieldKind.month, 1, 12),
    (FieldKind.weekday, 0, 7),
  )
  expect parse_field(kind, "{low},{high}").values == [low, high]
  expect parse_field(kind, "{high + 1}") fails BadField { mistake: :out_of_range, .. }
  expect parse_field(kind, "{low - 1}") fails BadField { .. }
}

test "every item of a long list counts" {
  odd = List.filled_by(30, index => 2 * index + 1)
  expect minutes(odd.reversed().map(value => "{value}").join(",")) == odd
}

test "each of the five positions is read as its own field" {
  (position, low, high) = each((0, 0, 59), (1, 0, 23), (2, 1, 31), (3, 1, 12), (4, 0, 7))
  var fields: List<Str> = ["*", "*", "*", "*", "*"]
  parsed = parse(fields)
  values =
    [parsed.minutes, parsed.hours, parsed.days, parsed.months, parsed.weekdays][position].values
  expect values == List.filled_by(high - low + 1, index => low + index)

  too_high = "{high + 1}"
  fields[position] = too_high
  expect parse(fields) fails BadField { mistake: :out_of_range, .. }
}

test "mistakes and extensions are refused" {
  expect minutes(
    each("", "1,", "mon", "L", "?", "5#3", "+5", "1-", "1-2-3", "*-5", "1~5")
  ) fails BadField { mistake: :not_a_number, .. }
  expect minutes("99999999999999999999") fails BadField { mistake: :out_of_range, .. }
  expect minutes("50-10") fails BadField { mistake: :backward_range, .. }
  expect minutes(each("*/0", "*/", "*/-1", "*/+1", "*/2/2")) fails BadField {
    mistake: :bad_step,
    ..,
  }

  expect minutes("5/15") fails BadField { mistake: :stray_step, .. }
}

// March 2026 starts on a Sunday.
fn match_in_march(line: Str, day: Int) -> DayMatch? {
  parse(line.words().list()).match_day(Date { year: 2026, month: 3, day })
}

fn days_in_march(line: Str) -> List<Int> {
  List.filled_by(31, index => index + 1).filter(day => match_in_march(line, day) is not none)
}

test "one restricted field decides the day" {
  expect days_in_march("0 0 13 * *") == [13]
  expect days_in_march(each("0 0 * * 0", "0 0 * * 7")) == [1, 8, 15, 22, 29]
  expect days_in_march("0 0 * 4 *") == []
}

test "either of two restricted day fields is enough, within the month" {
  expect days_in_march("0 0 1,10 * 0") == [1, 8, 10, 15, 22, 29]
  expect days_in_march("0 0 1,10 4 0") == []
  expect match_in_march("0 0 1,10 * 0", 1) == DayMatch { by_day: true, by_weekday: true }
  expect match_in_march("0 0 1,10 * 0", 8) == DayMatch { by_day: false, by_weekday: true }
  expect match_in_march("0 0 1,10 * 0", 10) == DayMatch { by_day: true, by_weekday: false }
}

test "a field that starts with a star doesn't count as restricted" {
  expect days_in_march("0 0 */2 * 1") == [9, 23]
  expect days_in_march("0 0 1-31/2 * 1").size == 19
}
