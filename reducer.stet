// Makes a lighter copy of a scanned mesh, by collapsing its edges, least quadric error first.
import ./src/job { Job }
import ./src/mesh { BadInput, Mesh }
import ./src/model { Model }

pub data Goal {
  target_triangles: u64,
  // How far the model may stray, in the scan's own units. It can be 0 or infinity.
  max_error: F64,
}

// Why a reduction ended.
pub type Stop =
  // The model has the target number of triangles, or fewer.
  | reached_target
  // A further collapse would be safe, but would pass the error limit.
  | error_limit
  // Any further collapse would damage a rim or a seam, flip a face or change what's connected.
  | no_safe_collapse

pub data Reduction {
  model: Model,
  stop: Stop,
  // An estimate of how far the model strays. No vertex of the scan is farther from it than this,
  // and nor is the middle of any of the scan's triangles.
  deviation: F64,
}

// Returns a lighter model of a scan, which it only reads.
export fn reduce(scan: Mesh, goal: Goal) -> Reduction fails BadInput {
  if goal.max_error.is_nan() or goal.max_error < 0.0 { fail :bad_error_limit }
  scan.validate()

  var job = Job.new(scan, goal.max_error)
  stop = run(edit job, goal.target_triangles)
  Reduction { model: Model.of(job.surface, scan), stop, deviation: job.deviation }
}

fn run(edit job: Job, target_triangles: u64) -> Stop {
  while job.surface.triangle_count > target_triangles {
    if job.is_exhausted() {
      return if job.has_safe_collapse() { :error_limit } else { :no_safe_collapse }
    }

    job.step()
  }

  :reached_target
}
