// A crontab entry, with what the options say of it.
import ./crontab { Entry }
import ./lengths { Length }

pub data Job {
  entry: Entry,
  duration: Length,
  has_default_duration: Bool = false,
  is_ignored: Bool = false,  // It still runs, but has no row under JOBS and no pair under OVERLAPS.
}

pub fn longest_duration(jobs: [Job]) -> Int {
  claim result >= 0 and every job in jobs { job.duration <= result }

  jobs.map(job => job.duration).max() else 0
}
