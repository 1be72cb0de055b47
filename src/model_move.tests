// Which times are clear in the world of model.tests, from the words of README.md and NOTES.md. It
// compares every run of the moved job with every other run, and calls none of the program's code.
import ./model { ModelJob, World }

pub data ModelMove { job: Int, allows: [Bool; 3] } where 0 <= job < 3

pub fn ModelMove.options(self) -> Text {
  allows = [2, 1, 0].filter(job => @allows[job]).map(job => " --allow job{job}")
  "--move job{@job}{allows.join("")}"
}

// The same world, except that the job has just one minute.
pub fn with_movable_job(take world: World, move: ModelMove) -> World {
  if world.jobs[move.job].minutes.values.size > 1 { world.jobs[move.job].minutes = :single }
  world
}

pub fn present_time(job: ModelJob) -> Int {
  job.minutes.values[0] + if job.hours.values is [hour] { hour * 60 } else { 0 }
}

pub fn is_due(world: World, move: ModelMove) -> Bool {
  model.ticks.any(minute => world.is_in_range(minute) and world.jobs[move.job].is_due(minute))
}

// There's room before the range for two of the longest runs, one after the other.
const ticks: List<Int> = List.filled_by(13 * 1440, index => index - 4 * 1440)

pub data Verdict { is_clear: Bool, in_the_way: List<Int> }

pub fn try_every_time(world: World, move: ModelMove) -> List<Verdict> {
  job = world.jobs[move.job]
  time_count = if job.hours.values.size == 1 { 1440 } else { 60 }
  var showings = Map<Int, Int>()
  for tick in ticks { showings.increment(world.reading(tick)) }

  // Each minute that the job would be due at is so for just one of the times.
  var moved_starts = List.filled(time_count, List<Int>()), disturbed = Set<Int>()
  for tick in ticks {
    time = world.reading(tick).floor_mod(time_count)
    if job.is_due(world.reading(tick) - time + present_time(job)) { moved_starts[time].push(tick) }
  }

  for minute in world.first_minute()..=world.last_minute() {
    time = minute % time_count
    if job.is_due(minute - time + present_time(job)) and showings.get(minute) != 1 {
      disturbed.add(time)
    }
  }

  // The range is empty if the clock jumps over all of it.
  in_range = ticks.filter(tick => world.is_in_range(world.reading(tick)))
  first = in_range.first()
    else return List.filled(time_count, Verdict { is_clear: false, in_the_way: [] })
  last = in_range[in_range.size - 1]
  starts = world.jobs.map(other => ticks.filter(tick => other.is_due(world.reading(tick))))
  List.filled_by(time_count, time => {
    own = moved_starts[time]
    going = own.filter(tick => tick <= last and tick * 60 + job.seconds() > first * 60)
    in_the_way = [0, 1, 2].filter(other => {
      theirs = if other == move.job { own } else { starts[other] }
      not move.allows[other] and going.any(a => theirs.any(b => {
        shared_end = min(a * 60 + job.seconds(), b * 60 + world.jobs[other].seconds())
        (other, b) != (move.job, a) and max(a, b) * 60 < shared_end
      }))
    })

    is_clear = own.any(tick => first <= tick <= last)
      and in_the_way.is_empty()
      and (time_count == 60 or not disturbed.has(time))
    Verdict { is_clear, in_the_way }
  })
}
