part of extraction

proof fn plan_grows(count: Int, jobs: [Job], left_over: [Int], more: [Job], more_over: [Int]) {
  require every i in 0..count { is_planned(i, jobs, left_over) }
  require jobs.size <= more.size, every i in left_over { more_over.has(i) }
  require every at in 0..jobs.size {
    more[at].from == jobs[at].from and more[at].to >= jobs[at].to
  }

  require more_over.has(count) or (more.last() is some(job) and job.from <= count < job.to)

  claim every i in 0..count + 1 { is_planned(i, more, more_over) }
}
