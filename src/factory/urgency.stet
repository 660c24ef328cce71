// The order in which a machine should take the carriers that are waiting for it.
import ./job { Job }

// Carriers with a running clock come first, by their latest start. Then the longest wait wins, and
// the id settles a tie.
pub spec fn goes_before(a: Job, b: Job) -> Bool {
  if a.start_by != b.start_by {
    a.start_by is some(time) and if b.start_by is some(other) { time < other }
  } else if a.waiting_since != b.waiting_since {
    a.waiting_since < b.waiting_since
  } else {
    a.id < b.id
  }
}

pub fn is_ahead(a: Job, b: Job) -> Bool {
  claim result == goes_before(a, b)

  rank(a) < rank(b)
}

fn rank(job: Job) -> (Bool, Moment, Moment, Str) {
  (job.start_by is none, job.start_by else job.waiting_since, job.waiting_since, job.id)
}

pub fn in_order(jobs: [Job]) -> List<Job> {
  claim is_permutation(result, jobs)

  // Nothing is ahead of a carrier that has less time to spare.
  claim every later in 0..result.size {
    every earlier in 0..later {
      if result[later].start_by is some(its_time) {
        result[earlier].start_by is some(time) and time <= its_time
      }
    }
  }

  // Ties are settled too.
  claim every later in 0..result.size {
    every earlier in 0..later { not goes_before(result[later], result[earlier]) }
  }

  jobs.sorted_by(job => rank(job))
}
