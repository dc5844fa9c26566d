import ./rules/helpers { random_layout }

test "every job's layout reads back from its link" {
  for job in Job.all {
    shared = Shared { job, poses: job.first_layout().poses() }
    expect read(write(shared)) == shared
  }
}

test "so does any layout that a player could make" (job: Job, seed: u64, mode: Mode) {
  shared = Shared { job, poses: random_layout(job, seed).poses(), mode }
  expect read(write(shared)) == shared
}

test "a link that's cut short, padded or out of range is refused" {
  for text in [
    "", "handrail", "handrail_", "handrail_0.0.0", "handrail_0.0.0_1.1",
    "handrail_0.0.0_0.0.0_0.0.0", "handrail_0.0.0_0.0.360", "handrail_0.0.0_211.0.0",
    "handrail_0.0.0_9000000000000000000.0.0", "toaster_0.0.0_0.0.0", "_gloves", "handrail_gloves",
    "handrail_0.0.0_gloves", "handrail_0.0.0_0.0.0_glo", "handrail_0.0.0_0.0.0_gloves_gloves",
  ] {
    expect read(text) is none
  }
}

test "no text after a job's name causes a panic" (rest: Text) { _ = read("handrail_{rest}") }
