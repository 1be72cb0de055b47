// Finds the comments in a crontab that give a duration. One in the form `# duration: LENGTH` is
// read. Any other is miswritten, and has to be refused, or its job could get the default.
import unicode
import ./lengths

const label = "duration"

// What follows "duration", if the comment starts with that.
fn after_label(comment: Str) -> Str? {
  text = unicode.trim(comment)
  start = text.first_bytes(label.size)
  if start.equals_no_case_ascii(label) { text[start.size..] } else { none }
}

fn after_colon(text: Str) -> Str? { unicode.trim(text).strip_prefix(":") }

// Returns LENGTH for a line such as `# duration: LENGTH`.
pub fn length_text(line: Str) -> Str? {
  comment = try line.trim().strip_prefix("#")
  rest = try after_label(comment)
  unicode.trim(try after_colon(rest))
}

// It starts at the first letter or digit, and goes on to the next space.
fn next_word(text: Str) -> Str {
  (_, rest) =
    unicode.split_prefix_where(text, c => not (unicode.is_letter(c) or unicode.is_digit(c)))
  unicode.split_prefix_where(rest, c => not c.is_space()).0
}

const closing_marks = ascii_set(" \t:=-~")

// The rest of a longer word that starts with "duration". It's none unless a letter or _ comes
// first. It ends at a blank or a #, or at the marks that close the comment.
fn joined_ending(text: Str) -> Str? {
  (letters, _) = unicode.split_prefix_where(text, c => unicode.is_letter(c) or c == '_')
  if letters.is_empty() { return none }
  comment = unicode.trim(text.cut('#').0)
  unicode.trim(comment.trim_chars(closing_marks)).words().first()
}

fn gives_duration(comment: Str) -> Bool {
  rest = after_label(comment) else return false

  // A longer word, as in `# DURATION_LIMIT=30`, is prose, unless it ends in a length such as PT2H.
  if joined_ending(rest) is some(ending) { return lengths.parse(ending) is not none }

  // It needn't be a valid length, since a mistake in that doesn't make the comment prose.
  after_colon(rest) is not none or next_word(rest).chars.any(c => unicode.is_digit(c))
}

// A # after anything else is in the middle of a word, as in a URL, and doesn't start a comment.
const before_comment = ascii_set(" \t;&#")

// Whether any comment on a line gives a duration, but not in the form that's read:
// `# duration 2h`, `# duration=2h`, or `# duration: 2h` after a command.
pub fn has_miswritten(line: Str) -> Bool {
  if length_text(line) is not none { return false }
  for index, byte in line.bytes {
    starts_comment = byte == '#' and (index == 0 or before_comment.has(line[index - 1]))
    if starts_comment and gives_duration(line[index + 1..]) { return true }
  }

  false
}
