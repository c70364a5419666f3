// Makes a lighter copy of a scanned mesh, by collapsing its edges, least quadric error first.
import ./src/job { Job }
import ./src/mesh { BadMesh, Mesh }
import ./src/model { Model }

pub data Goal { target_triangles: Size }

// Why a reduction ended.
pub type Stop =
  // The model has the target number of triangles, or fewer.
  | reached_target
  // Any further collapse would damage a rim or a seam, flip a face or change what's connected.
  | no_safe_collapse

pub data Reduction { model: Model, stop: Stop }

// Returns a lighter model of a scan, which it only reads.
export fn reduce(scan: Mesh, goal: Goal) -> Reduction fails BadMesh {
  scan.validate()

  var job = Job.new(scan)
  stop = run(edit job, goal.target_triangles)
  Reduction { model: Model.of(job.surface, scan), stop }
}

fn run(edit job: Job, target_triangles: Size) -> Stop {
  while job.surface.triangle_count > target_triangles {
    if job.is_exhausted() { return :no_safe_collapse }
    job.step()
  }

  :reached_target
}
