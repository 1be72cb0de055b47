// The local clock: what it reads at each real instant, and when it shows each reading.

// Real time, in seconds since 1970 began in UTC.
pub type Instant = Int

// A date and time as the local clock shows it, in seconds since it showed 1970-01-01 00:00.
pub type Reading = Int

pub const day_seconds = 86_400

// How many seconds the clock is ahead of UTC.
pub type Offset = Int where -day_seconds < it < day_seconds

pub data Change { at: Instant, before: Offset, after: Offset }

// A change skips or repeats the readings from `low` up to, but not including, `high`.
pub fn Change.low(self) -> Reading { @at + min(@before, @after) }

pub fn Change.high(self) -> Reading { @at + max(@before, @after) }

pub spec fn Change.disturbs(self, reading: Reading) -> Bool {
  @at + min(@before, @after) <= reading < @at + max(@before, @after)
}

pub type Clock { pub readonly first_offset: Offset, pub readonly changes: List<Change> }
  claim every i in 0..@changes.size {
    @changes[i].before == if i == 0 { @first_offset } else { @changes[i - 1].after }
  }

  // No reading is disturbed by two changes, so none is shown more than twice.
  claim every j in 0..@changes.size {
    every i in 0..j { is_well_before(@changes[i], @changes[j]) }
  }

spec fn is_well_before(a: Change, b: Change) -> Bool {
  a.at < b.at and a.at + max(a.before, a.after) <= b.at + min(b.before, b.after)
}

pub fn Clock.new(first_offset: Offset) -> Clock { Clock { first_offset, changes: [] } }

// The offset once `count` of the changes have happened.
fn Clock.offset_after(self, count: Int) -> Offset {
  if count == 0 { @first_offset } else { @changes[count - 1].after }
}

pub fn Clock.last_offset(self) -> Offset { @offset_after(@changes.size) }

// Returns false, and adds nothing, unless the change comes well after the last one.
pub fn Clock.add_change(edit self, at: Instant, after: Offset) -> Bool {
  spec added = Change { at, before: (old @last_offset()), after }
  claim result == every earlier in old @changes { is_well_before(earlier, added) }
  claim @changes == if result { old @changes + [added] } else { old @changes }

  change = Change { at, before: @last_offset(), after }
  if @changes.last() is some(last) and (at <= last.at or change.low() < last.high()) {
    return false
  }

  @changes.push(change)
  true
}

fn Clock.changes_by(self, instant: Instant) -> Int {
  claim 0 <= result <= @changes.size
  claim every i in 0..@changes.size { (i < result) == (@changes[i].at <= instant) }

  @changes.partition_point(change => change.at <= instant)
}

pub fn Clock.offset_at(self, instant: Instant) -> Offset {
  // Each change sets the offset from its own instant until the next change.
  claim if every change in @changes { instant < change.at } { result == @first_offset }
  claim every i in 0..@changes.size {
    if @changes[i].at <= instant and (i + 1 == @changes.size or instant < @changes[i + 1].at) {
      result == @changes[i].after
    }
  }

  @offset_after(@changes_by(instant))
}

// The first change after `instant`.
pub fn Clock.next_change(self, instant: Instant) -> Change? {
  claim if result is some(change) { instant < change.at }

  // The offset stays as it is until then.
  claim every later: Instant {
    if instant <= later and (result is none or later < (result?.at else later)) {
      @offset_at(later) == @offset_at(instant)
    }
  }

  @changes.get(@changes_by(instant))
}

// When the clock shows a reading. One that's skipped holds the instant of the jump.
pub type Showing = once(Instant) | twice(Instant, Instant) | skipped(Instant)

fn Showing.reached(self) -> Instant {
  match self {
    :once(instant) | :twice(instant, _) | :skipped(instant) => instant
  }
}

fn Showing.passed(self) -> Instant {
  match self {
    :once(instant) | :twice(_, instant) => instant + 1
    :skipped(jump) => jump
  }
}

// An instant has the offset that follows `count` changes, unless it's before the last of those or
// after the next, and then its reading is bounded by that change's.
spec fn is_placed(clock: Clock, count: Int, instant: Instant) -> Bool {
  offset = clock.offset_at(instant)
  if clock.changes.get(count - 1) is some(last) and instant < last.at {
    instant + offset < last.at + max(last.before, last.after)
  } else if clock.changes.get(count) is some(next) and instant >= next.at {
    instant + offset >= next.at + min(next.before, next.after)
  } else {
    offset
      == if clock.changes.get(count - 1) is some(last) { last.after } else { clock.first_offset }
  }
}

pub fn Clock.find(self, reading: Reading) -> Showing {
  // These are all of the instants at which the clock shows the reading, and no others.
  claim every instant: Instant {
    (instant + @offset_at(instant) == reading) == match result {
      :once(only) => instant == only
      :twice(first, second) => instant == first or instant == second
      :skipped(_) => false
    }
  }

  claim if result is :twice(first, second) { first < second }

  // It's skipped or repeated exactly when it's between some change's `low` and `high`.
  claim (result is :once(_)) == every change in @changes { not change.disturbs(reading) }

  // The clock shows no later reading before it reaches this one, and no earlier one after it has
  // passed this one for good.
  claim every instant: Instant {
    (instant + @offset_at(instant) < reading or instant >= result.reached())
      and (instant + @offset_at(instant) > reading or instant < result.passed())
  }

  count = @changes.partition_point(change => change.high() <= reading)
  prove if @changes.get(count - 1) is some(last) {
    last.at + max(last.before, last.after) <= reading
  }

  prove every instant: Instant { is_placed(self, count, instant) }

  if @changes.get(count) is some(change) and change.low() <= reading {
    prove every instant: Instant { is_placed(self, count + 1, instant) }

    if change.after > change.before { return :skipped(change.at) }
    return :twice(reading - change.before, reading - change.after)
  }

  :once(reading - @offset_after(count))
}

// Real time from `start` up to, but not including, `end`.
pub data Span { start: Instant, end: Instant }

// The shortest span that has every showing of the readings from `first` up to `until`.
pub fn Clock.span_of(self, first: Reading, until: Reading) -> Span {
  claim every instant: Instant {
    if first <= instant + @offset_at(instant) < until { result.start <= instant < result.end }
  }

  // It starts just as the clock first gets to `first`, and ends just as it leaves for the last
  // time.
  claim result.start + @offset_at(result.start) >= first
  claim every last: Instant { last + 1 != result.end or last + @offset_at(last) < until }
  claim every instant: Instant {
    (instant >= result.start or instant + @offset_at(instant) < first)
      and (instant < result.end or instant + @offset_at(instant) >= until)
  }

  Span { start: @find(first).reached(), end: @find(until - 1).passed() }
}
