// Makes a lighter copy of a scanned mesh, by collapsing its edges, least quadric error first.
import ./src/copies
import ./src/job { Job }
import ./src/joins
import ./src/mesh { BadInput, Mesh }
import ./src/model { Model }
import ./src/rules

pub data Goal {
  target_triangles: u64,
  // The most that the reported deviation may be, in the scan's own units. It can be 0 or infinity.
  max_error: F64,
  // The same for the reported paint shift. It's optional, so that a goal in C that leaves it out
  // has no limit, and not one of 0.
  max_paint_shift: F64? = none,
  // Whether open edges with exactly the same positions are joined, as STL and glTF scans need. The
  // model then has the copies at their ends merged, and each vertex's source is the first of those.
  merge_copies: Bool = false,
}

pub data Progress {
  triangles: Int,    // How many are left.
  deviation: F64,    // How far the model strays so far.
  paint_shift: F64,  // How far its paint has moved so far.
}

pub type Answer = proceed | cancel

// Why a reduction ended.
pub type Stop =
  // The model has the target number of triangles, or fewer.
  | reached_target
  // A further collapse would be safe, and only the error limit holds it back.
  | error_limit
  // Any further collapse would damage a rim or a seam, flip a face, make a sliver, add a crossing,
  // pass through a surface, change what's connected or move a flaw.
  | no_safe_collapse
  // The callback said to cancel. The model is as far as it got, and keeps every rule.
  | canceled
  // Further collapses would be safe, but each would pass the paint limit, and perhaps the error
  // limit.
  | paint_limit

pub data Reduction {
  model: Model,
  stop: Stop,
  // An estimate of how far the model strays. No corner or middle of one of the scan's triangles is
  // farther from it than this, and no middle of one of its own triangles or edges is farther from
  // the scan. Other points can be a few times as far.
  deviation: F64,
  // The paint at none of those points has moved farther than this. It's infinite if an island has
  // lost part of its texture, and 0 if the scan has none.
  paint_shift: F64,
}

// Refused collapses count too, so reports keep coming when little can be removed.
const steps_per_report = 1024

// Returns a lighter model of a scan, which it only reads. It calls `on_progress` before the first
// collapse, and then about once for each thousand that it tries.
export fn reduce(scan: Mesh, goal: Goal, on_progress: fn(Progress) -> Answer) -> Reduction
    fails BadInput {
  spec paint_limit = goal.max_paint_shift else F64.infinity()
  spec whole = if goal.merge_copies { rules.merged(scan, joins.find(scan).firsts) } else { scan }

  claim succeeds == (goal.max_error >= 0.0 and paint_limit >= 0.0 and scan.has_meaning())
  claim if succeeds { result.deviation <= goal.max_error }
  claim if succeeds { 0.0 <= result.paint_shift <= paint_limit }
  claim if succeeds and scan.uvs.size == 0 { result.paint_shift == 0.0 }
  claim if succeeds and result.stop is :paint_limit {
    paint_limit < F64.infinity() and scan.uvs.size > 0
  }

  claim if succeeds {
    (result.stop is :reached_target) == (result.model.mesh.triangles.size <= goal.target_triangles)
  }

  claim if succeeds { result.model.has_vertices_of(scan) }
  claim if succeeds { result.model.has_uvs_of(whole) }
  claim if succeeds { result.model.mesh.has_indexes_in_range() }
  claim if succeeds { result.model.has_no_flips(whole) }
  claim if succeeds and goal.merge_copies {
    firsts = joins.find(scan).firsts
    rules.are_first_copies(firsts, scan) and result.model.has_copies_merged(firsts)
  }

  max_paint_shift = goal.max_paint_shift else F64.infinity()
  if goal.max_error.is_nan() or goal.max_error < 0.0 { fail :bad_error_limit }
  if max_paint_shift.is_nan() or max_paint_shift < 0.0 { fail :bad_paint_limit }
  scan.validate()

  if not goal.merge_copies {
    return reduce_whole(scan, [], goal, max_paint_shift, on_progress)
  }

  merged = copies.merge(scan)
  var reduction = reduce_whole(merged.mesh, merged.unjoined, goal, max_paint_shift, on_progress)
  merged.lead_back(edit reduction.model, proof_only(scan))
  reduction
}

// `scan` and the limits have to have been validated. Only a shared vertex joins two triangles.
fn reduce_whole(
  scan: Mesh,
  flaws: [u32],
  goal: Goal,
  max_paint_shift: F64,
  on_progress: fn(Progress) -> Answer,
) -> Reduction {
  claim result.model.has_vertices_of(scan) and result.model.has_each_vertex_once()
  claim result.model.has_uvs_of(scan) and result.model.has_no_flips(scan)

  var job = Job.new(scan, goal.max_error, max_paint_shift, flaws)
  stop = run(edit job, goal.target_triangles, on_progress)
  (deviation, paint_shift) = (job.deviation, job.paint_shift)
  Reduction { model: Model.of(job.into_surface(), scan), stop, deviation, paint_shift }
}

fn run(edit job: Job, target_triangles: u64, on_progress: fn(Progress) -> Answer) -> Stop {
  claim (result is :canceled) == (report returned :cancel)
  claim before Job.step(_) { not (report returned :cancel) }

  var steps_until_report = 0
  while job.surface.triangles.count > target_triangles {
    if job.is_exhausted() {
      return match job.limit_in_the_way() {
        some(:error) => :error_limit
        some(:paint) => :paint_limit
        none => :no_safe_collapse
      }
    }

    if steps_until_report == 0 {
      if report(job, on_progress) is :cancel { return :canceled }
      steps_until_report = steps_per_report
    }

    steps_until_report -= 1
    job.step()
  }

  :reached_target
}

fn report(job: Job, on_progress: fn(Progress) -> Answer) -> Answer {
  on_progress(Progress {
    triangles: job.surface.triangles.count,
    deviation: job.deviation,
    paint_shift: job.paint_shift,
  })
}

// Says in English why a call was rejected.
export fn describe(problem: BadInput) -> Text { "{problem}" }
