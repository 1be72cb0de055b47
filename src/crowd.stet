// Counts the runs that are going, without looking at each of them.
import ./clock { Instant }
import ./runs { Run }

// It keeps just the ends of the runs that haven't ended by `now`, with the earliest on top.
pub type Crowd {
  pub readonly now: Instant,
  ends: Heap<Instant>,
  pub readonly added: ProofOnly<List<Run>>,
}
  claim is_heap(@ends.items(), (a, b) => a < b)
  claim every end in @ends.items() { end > @now }
  claim agrees_from(@now, @ends.items(), @added)

// Whether there are as many ends still to come as runs that haven't ended.
spec fn agrees_at(instant: Instant, ends: [Instant], added: [Run]) -> Bool {
  ends.count(end => end > instant) == added.count(run => run.end > instant)
}

spec fn agrees_from(now: Instant, ends: [Instant], added: [Run]) -> Bool {
  every later: Instant { later < now or agrees_at(later, ends, added) }
}

pub fn Crowd.new() -> Crowd {
  claim result.added == [] and result.now == Int.min_value()

  Crowd { now: Int.min_value(), ends: Heap(), added: proof_only([]) }
}

pub fn Crowd.size(self) -> Int {
  claim result == @added.count(run => run.end > @now)

  prove agrees_at(@now, @ends.items(), @added)
  @ends.size
}

pub fn Crowd.add(edit self, run: Run) {
  proved require @now < run.end
  claim @added == old @added + [run] and @now == old @now

  @ends.push(run.end, (a, b) => a < b)
  @added = proof_only(@added + [run])
}

pub fn Crowd.advance(edit self, now: Instant) {
  proved require @now <= now
  claim @added == old @added and @now == now

  while @ends.peek() is some(end) and end <= now { @ends.pop((a, b) => a < b) }
  @now = now
}
