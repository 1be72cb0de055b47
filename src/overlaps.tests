fn run(job: Size, start: Int, end: Int, offset: Int = 0) -> Run { Run { job, start, end, offset } }

fn sweep(all_runs: [Run]) -> List<Overlap> {
  var state = Sweep([false, false, false])
  var found = List<Overlap>()
  for each_run in all_runs { found.append(state.add(each_run)) }
  found
}

fn jobs_and_lengths(all_runs: [Run]) -> List<(Int, Int, Int)> {
  sweep(all_runs)
    .map(overlap => (Int(overlap.earlier.job), Int(overlap.later.job), overlap.length()))
}

test "a run that ends as the next starts doesn't overlap it" {
  expect jobs_and_lengths([run(0, 0, 60), run(1, 60, 120)]) == []
  expect jobs_and_lengths([run(0, 0, 61), run(1, 60, 120)]) == [(0, 1, 1)]
}

test "runs that start together overlap for the shorter one's duration" {
  expect jobs_and_lengths([run(0, 0, 60), run(1, 0, 10), run(2, 0, 90)])
    == [(0, 1, 10), (0, 2, 60), (1, 2, 10)]
}

test "a long run outlasts the short ones inside it, and can meet its own next start" {
  expect jobs_and_lengths([run(0, 0, 100), run(1, 10, 20), run(1, 30, 40), run(0, 90, 190)])
    == [(0, 1, 10), (0, 1, 10), (0, 0, 10)]
}

test "an ignored job's runs are counted until they end, in whatever order they do" {
  var state = Sweep([true, true, false]), counts = List<Int>()
  for next in [
    run(0, 0, 100),
    run(1, 0, 20),
    run(2, 19, 40),
    run(1, 20, 41),
    run(1, 40, 50),
    run(2, 100, 110),
  ] {
    expect state.add(next).is_empty()
    counts.push(state.ignored_count)
  }

  expect counts == [0, 1, 3, 5, 7, 7]
}

test "the clock is blamed only if the same times wouldn't have overlapped without it" {
  // The clock jumps forward, and the second job is due just as the first would end, or just before.
  expect sweep([run(0, 0, 100), run(1, 1, 50, 99)])[0].is_due_to_clock()
  expect not sweep([run(0, 0, 100), run(1, 1, 50, 98)])[0].is_due_to_clock()

  // It goes back, so that a run meets one that was due before it, or its own repeat.
  expect sweep([run(0, 0, 100), run(1, 50, 60, -60)])[0].is_due_to_clock()
  expect not sweep([run(0, 0, 100), run(1, 50, 61, -60)])[0].is_due_to_clock()
  expect sweep([run(0, 0, 100), run(0, 60, 160, -60)])[0].is_due_to_clock()
  expect not sweep([run(0, 0, 100), run(1, 60, 160, -60)])[0].is_due_to_clock()
}
