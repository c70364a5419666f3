// One reduction, which goes a step at a time, and has a sound surface after each.
import ./borders { Borders }
import ./costs { Costs }
import ./facing { Facing }
import ./fan { Fan, Target }
import ./mesh { Mesh }
import ./model_to_scan { ModelToScan }
import ./obstacles { Obstacles }
import ./paint { Paint }
import ./queue { Entry, Queue }
import ./refusals { Refusals }
import ./scan_to_model { ScanToModel }
import ./surface { Surface, next, previous }

pub type Job {
  pub readonly surface: Surface,
  pub readonly max_error: F64,
  pub readonly max_paint_shift: F64,
  pub readonly deviation: F64 = 0.0,
  pub readonly paint_shift: F64 = 0.0,
  // These measure the two directions of the deviation.
  scan_to_model: ScanToModel,
  model_to_scan: ModelToScan,
  paint: Paint?,  // It's none if there's no texture, or once the shift is infinite.
  costs: Costs,
  facing: Facing,
  borders: Borders,
  obstacles: Obstacles,
  refusals: Refusals,
  // A vertex's cost here is never more than that of its cheapest allowed collapse. A vertex that
  // has none is left out, until a collapse changes its fan or what's in its way.
  queue: Queue,
  // These two are only here so that their lists are reused.
  fan: Fan = Fan.new(),
  choices: List<Choice> = [],
}
  claim @surface.has_no_flips()
  claim @facing.is_of(@surface.scan)
  claim 0.0 <= @paint_shift <= @max_paint_shift
  claim if @surface.scan.uvs.size == 0 {
    @paint is none and @paint_shift == 0.0
  } else {
    @paint is not none or @paint_shift == F64.infinity()
  }

// A vertex with more triangles than this, such as the middle of a cap over a hole, waits until its
// neighbors have thinned out. Trying it again after each of them would take cubic time.
const max_fan_size = 128

data Choice { cost: F64, target: Target }

// How far the surface and its paint would have moved after a collapse.
data Movement { deviation: F64, paint_shift: F64 }

// `scan` has to have been validated. `flaws` are vertices to set aside, besides those that it
// finds.
pub fn Job.new(
  scan: Mesh,
  max_error: F64,
  max_paint_shift: F64 = F64.infinity(),
  flaws: [u32] = [],
) -> Job {
  require max_paint_shift >= 0.0
  claim identical(result.max_paint_shift, max_paint_shift) and result.paint_shift == 0.0
  claim identical(result.max_error, max_error) and result.deviation == 0.0
  claim identical(result.surface.scan, scan)

  surface = Surface.new(scan, flaws)
  boxes = surface.boxes()  // Copying a tree is much quicker than arranging another.
  var job = Job {
    max_error,
    max_paint_shift,
    scan_to_model: ScanToModel.new(surface),
    model_to_scan: ModelToScan.new(surface, boxes),
    paint: if scan.uvs.is_empty() { none } else { Paint.new(surface) },
    costs: Costs.new(surface),
    facing: Facing.new(surface),
    borders: Borders.new(surface),
    obstacles: Obstacles.new(surface, boxes),
    refusals: Refusals.new(surface),
    queue: Queue.new(scan.vertices.size),
    surface,
  }

  for vertex in 0..u32(scan.vertices.size) { job.enqueue(vertex) }
  job
}

fn Job.enqueue(edit self, vertex: u32) {
  if @can_move(vertex) {
    @queue.put(Entry { cost: @costs.least(@surface, vertex), vertex })
  }
}

fn Job.can_move(self, vertex: u32) -> Bool {
  @surface.vertices[vertex].role.can_move and @surface.around(vertex).get(max_fan_size) is none
}

pub fn Job.is_exhausted(self) -> Bool { @queue.least_cost() is none }

// Looks at the cheapest vertex, and collapses it if it has the cheapest allowed collapse of all.
pub fn Job.step(edit self) {
  claim identical(@max_error, old @max_error) and identical(@surface.scan, old @surface.scan)
  claim if old @deviation <= @max_error { @deviation <= @max_error }
  claim identical(@max_paint_shift, old @max_paint_shift) and @paint_shift >= old @paint_shift
  claim before Surface.collapse(_, fan, target) {
    Facing.is_kept(_, fan, target) returned true
      and Fan.keeps_connections(fan, _, target) returned true
      and Borders.gap_without(_, fan) returned some(_)
      and ScanToModel.measure(_, fan, target) returned some(_)
      and ModelToScan.measure(_, _, fan, target) returned some(_)
      and Job.paint_shift_after(_, target) returned some(_)
      and Obstacles.obstruction(_, _, fan, target) returned none
      and Borders.remove_center(_, fan) returned _
  }

  // The next collapse is checked against the triangles as this one left them.
  claim after Surface.collapse(_, fan, _) returned _ { Obstacles.update(_, _, fan) returned _ }
  claim after Surface.collapse(_, _, _) returned _ { Job.move_paint(_) returned _ }

  // A junction or a flaw never moves, and a border only moves along itself.
  claim before Surface.collapse(surface, fan, target) {
    surface.vertices.get(fan.center)?.role == fan.role
      and fan.role is :inner | :rim | :seam
      and fan.may_move_onto(target.vertex)
  }

  entry = @queue.pop() else return
  if not @can_move(entry.vertex) { return }

  @load_choices(entry.vertex)
  for index in 0..@choices.size {
    Choice { cost, target } = @choices[index]
    if cost < entry.cost { continue }  // It was refused before, and nothing has changed.

    if @queue.least_cost() is some(other) and other < cost {
      @queue.put(Entry { cost, vertex: entry.vertex })
      return
    }

    if @movement_if_allowed(target) is some(movement) {
      @deviation = movement.deviation
      @paint_shift = movement.paint_shift
      @collapse(target)
      return
    }
  }
}

fn Job.load_choices(edit self, vertex: u32) {
  claim @fan.is_in(@surface)
    and @fan.center == vertex
    and @fan.role == @surface.vertices[vertex].role
  claim every choice in @choices {
    choice.target.is_in(@surface.scan) and @fan.may_move_onto(choice.target.vertex)
  }

  @costs.prefetch(vertex)
  @fan.load(@surface, vertex)
  @prefetch_fan()
  @choices.clear()
  for target in @fan.targets {
    @choices.push(Choice { cost: @costs.of(@surface, vertex, target.vertex), target })
  }

  @choices.sort_with((a, b) => a.cost < b.cost)
}

// Collapses jump all over a large scan, so most of the time goes to cache misses. This starts the
// ones that a collapse of the fan would have, all at once.
fn Job.prefetch_fan(self) {
  for wedge in @fan.wedges {
    @costs.prefetch(wedge.start.vertex)
    @queue.prefetch(wedge.start.vertex)
    @facing.prefetch(wedge.triangle())
    @scan_to_model.prefetch(wedge.triangle())
    @model_to_scan.prefetch(wedge.triangle())
    @obstacles.prefetch(wedge.triangle())
    @surface.pieces.prefetch(wedge.start.vertex)
    if @paint is some(paint) { paint.prefetch(wedge.triangle()) }
    @surface.corners.prefetch(@surface.corners[next(wedge.corner)].twin)
    @surface.corners.prefetch(@surface.vertices[wedge.start.vertex].corner)
  }
}

// The same for the next ring of triangles, which the neighbors' new costs depend on.
fn Job.prefetch_beyond_fan(self) {
  for wedge in @fan.wedges {
    @obstacles.prefetch_near(wedge.triangle())
    edge = @surface.corners[next(wedge.corner)]
    if not edge.has_twin() { continue }

    far = @surface.corners[previous(edge.twin)]
    @surface.vertices.prefetch(far.vertex)
    @costs.prefetch(far.vertex)
    @surface.corners.prefetch(far.twin)
    @surface.corners.prefetch(@surface.corners[next(edge.twin)].twin)
  }
}

// It's none if the collapse is unsafe or passes a limit.
fn Job.movement_if_allowed(edit self, target: Target) -> Movement? {
  // It counts how far a border would move, and never forgets an earlier collapse.
  claim if result is some(movement) {
    @borders.gap_without(@fan) is some(gap)
      and not (movement.deviation < gap)
      and not (movement.deviation < @deviation)
  }

  claim if result is some(movement) {
    @paint_shift <= movement.paint_shift <= @max_paint_shift
      and (@paint is not none or movement.paint_shift == @paint_shift)
  }

  @prefetch_beyond_fan()
  border_gap = try @border_gap_if_sound(@fan, target)

  // The tighter limit is tried first, since it's the likelier to refuse.
  is_paint_first = @max_paint_shift < @max_error
  var movement = Movement { deviation: max(@deviation, border_gap), paint_shift: @paint_shift }
  if is_paint_first { movement.paint_shift = try @paint_shift_after(target) }
  movement.deviation = try @scan_to_model.measure(@fan, target, movement.deviation, @max_error)
  movement.deviation =
    try @model_to_scan.measure(@surface, @fan, target, movement.deviation, @max_error)
  if not is_paint_first { movement.paint_shift = try @paint_shift_after(target) }

  // This comes last, so that a refusal is only kept up to date if nothing else holds it back.
  obstruction = @obstacles.obstruction(@surface, @fan, target) else return movement
  @refusals.add(@fan, target, obstruction)
  none
}

// It's none if that would pass the paint limit.
fn Job.paint_shift_after(edit self, target: Target) -> F64? {
  edit paint = @paint else return @paint_shift
  paint.measure(@surface, @fan, target, @paint_shift, @max_paint_shift)
}

// Applies every rule but the two limits and obstacles, and returns how far a border would move.
fn Job.border_gap_if_sound(self, fan: Fan, target: Target) -> F64? {
  if not @facing.is_kept(fan, target) or not fan.keeps_connections(@surface, target) { return none }
  @borders.gap_without(fan)
}

fn Job.collapse(edit self, target: Target) {
  proved require @fan.is_in(@surface) and target.is_in(@surface.scan)
  proved require @fan.flips_nothing(@surface.scan, target.vertex)

  @scan_to_model.accept(@fan)
  @borders.remove_center(@fan)
  @costs.merge(@surface, @fan.center, target.vertex)
  @surface.collapse(@fan, target)
  @obstacles.update(@surface, @fan)

  // The target's other neighbors can wait, since their costs have only risen.
  for index in 0..@fan.wedges.size { @enqueue(@fan.wedges[index].start.vertex) }
  if @fan.role is :rim { @enqueue(@fan.wedges[@fan.wedges.size - 1].end.vertex) }
  for vertex in @refusals.update(@surface, @fan, target) { @enqueue(vertex) }
  for vertex in @move_paint() { @enqueue(vertex) }
}

// Returns the vertices that the paint limit may no longer hold back.
fn Job.move_paint(edit self) -> List<u32> {
  if @paint_shift == F64.infinity() { @paint = none }
  edit paint = @paint else return []
  paint.accept(@surface, @fan, @max_paint_shift)
}

pub type Limit = error | paint

// The limit to blame once the job is exhausted, or none if no collapse is safe. It's the error
// limit if a safe collapse keeps to the paint limit, since nothing else can be in that one's way.
pub fn Job.limit_in_the_way(edit self) -> Limit? {
  claim if result == :paint {
    @max_paint_shift < F64.infinity() and @surface.scan.uvs.size > 0
  }

  var found: Limit? = none
  for vertex in 0..u32(@surface.vertices.size) {
    if not @can_move(vertex) { continue }

    @fan.load(@surface, vertex)
    for index in 0..@fan.targets.size {
      target = @fan.targets[index]
      if @border_gap_if_sound(@fan, target) is none { continue }

      // Looking for obstacles is slow, so that's left out where it couldn't change the answer.
      limit: Limit = if @paint_shift_after(target) is none { :paint } else { :error }
      if limit == found or @obstacles.obstruction(@surface, @fan, target) is not none { continue }
      if limit is :error { return limit }
      found = limit
    }
  }

  found
}

// Frees all but the surface, which makes room for its model.
pub fn Job.into_surface(take self) -> Surface { take @surface }
