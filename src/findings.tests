// Compares the findings with those of the model in model.tests.
import time { Date }
import ./clock_options
import ./crontab
import ./duration_options
import ./model { ModelOverlap, ModelRun, World, ticks }

fn date_of(minute: Int) -> Date {
  Date.parse(model.date_text(minute)) else panic("the model stays in February and March")
}

fn inquiry_of(world: World) -> Inquiry {
  Inquiry {
    jobs: duration_options.timed_jobs([crontab.parse("tab", world.crontab())], [], none),
    clock: clock_options.from_changes(model.offset_text(world.clock.offset), world.change_texts()),
    first_date: date_of(world.first_minute()),
    last_date: date_of(world.last_minute()),
  }
}

fn Findings.summary(self) -> OverlapSummary {
  :overlaps(summary) = @answer else panic("no move was asked for")
  summary
}

// These convert the program's times to the model's.
const origin = 1_772_150_400

fn minute_of(reading: Int) -> Int { (reading - origin) / 60 }

fn model_run(world: World, run: Run) -> ModelRun {
  offset = world.clock.offset * 60
  tick = minute_of(run.start + offset)
  ModelRun { job: run.job, tick, minute: minute_of(run.reading()), end: run.end + offset - origin }
}

test "the overlaps, their causes and the counts of runs are the model's" (world: World) {
  found = gather(inquiry_of(world), Size.largest())
  var listed = List<ModelOverlap>()
  for collision in found.summary().collisions {
    for overlap in collision.listed {
      (a, b) = (overlap.earlier, overlap.later)
      expect collision.first_job == min(a.job, b.job) and collision.second_job == max(a.job, b.job)
      listed.push(ModelOverlap {
        earlier: model_run(world, a),
        later: model_run(world, b),
        seconds: overlap.length(),
        is_due_to_clock: overlap.is_due_to_clock(),
      })
    }
  }

  listed.sort_by(item => (item.later.tick, item.later.job, item.earlier.tick, item.earlier.job))
  watched = world.watch()
  expect listed == watched.overlaps
  expect found.run_counts == watched.run_counts
  expect count_runs(inquiry_of(world)) == watched.run_counts
}

test "the skipped and repeated runs are the model's" (world: World) {
  var showings = Map<Int, Int>()
  for tick in ticks { showings.increment(world.reading(tick)) }
  var expected = List<(Int, Int, Int)>()
  for minute in ticks.filter(minute => world.is_in_range(minute) and showings.get(minute) != 1) {
    for index, job in world.jobs {
      if job.is_due(minute) { expected.push((index, minute, showings.get(minute) else 0)) }
    }
  }

  var reported = List<(Int, Int, Int)>()
  for effects in gather(inquiry_of(world), 0).changes {
    times = if effects.change.after > effects.change.before { 0 } else { 2 }
    for disturbed in effects.disturbed {
      for reading in disturbed.readings {
        reported.push((disturbed.job, minute_of(reading), times))
      }
    }
  }

  expect reported.sorted() == expected.sorted()
}

test "a summary agrees with the full list" (world: World) {
  full = gather(inquiry_of(world), Size.largest()).summary().collisions
  brief = gather(inquiry_of(world), 1).summary().collisions
  expect brief.size == full.size
  for index, collision in brief {
    whole = full[index].listed
    expect collision.count() == whole.size
    expect collision.due_to_clock_count == whole.count(overlap => overlap.is_due_to_clock())
    expect collision.longest == whole.map(overlap => overlap.length()).max()
    expect collision.last_start == whole.map(overlap => overlap.later.start).max()
    expect collision.listed[0] == whole[0] and collision.listed.size <= 2
  }
}

test "ignoring jobs turns their pairs into one count, and changes nothing else" (
  world: World,
  ignores: [Bool; 3],
) {
  var asked = inquiry_of(world)
  limit = each(1, Size.largest())
  whole = gather(asked, limit)
  for index, is_picked in ignores { asked.jobs[index].is_ignored = is_picked }

  found = gather(asked, limit)
  expect found.summary().collisions == whole.summary().collisions
    .filter(pair => not ignores[pair.first_job] and not ignores[pair.second_job])
  expect found.summary().collisions.sum(pair => pair.count()) + found.summary().ignored_count
    == world.watch().overlaps.size
  expect found.run_counts == whole.run_counts and found.changes == whole.changes
}
