// The job on the bench, and how its nuts are laid out.
import ./rules/jobs { Job }
import ./rules/opening { Opening }

pub var job = Job.handrail
pub var layout = @job.first_layout()

pub live opening = Opening(@layout.placed)

pub fn open(job: Job) {
  @job = job
  @layout = job.first_layout()
}
