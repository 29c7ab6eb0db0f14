// Tells whether a point has others near it. The points should be in spatial order, so that the box
// around each run of them is small, and most points have their answer after a look at a few others.
import parallel
import extra/space { Bounds }
import ./points { Point }
import ./units { Vector }

const run_size = 64
const runs_per_group = 128

pub type Crowd<P: Point> {
  pub readonly points: [P],
  runs: List<Bounds<F64>>,
  groups: List<Bounds<F64>>,
}

pub fn Crowd.of<P: Point>(points: [P]) -> Crowd<P> {
  runs = parallel.filled_by(points.size.ceil_div(run_size), n => {
    around(points.chunk_up_to(n, run_size), point => {
      Bounds { low: point.position(), high: point.position() }
    })
  })

  Crowd {
    points,
    groups: runs.chunks(runs_per_group).map(group => around(group, box => box)),
    runs,
  }
}

fn around<T: Plain>(items: [T], box_of: fn(T) -> Bounds<F64>) -> Bounds<F64> {
  var box = box_of(items[0])
  for item in items { box = box.union(box_of(item)) }
  box
}

// Whether at least `count` of the points that `accepts` takes by their positions in the list are
// within `radius` of point `index`, counting itself.
pub fn Crowd.has_near(
  self,
  index: Size,
  radius: F64,
  count: Size,
  accepts: fn(Size) -> Bool,
) -> Bool {
  center = @points[index].position()
  own_run = index / run_size
  var wanted = Int(count)
  if @counts_down(own_run, center, radius, edit wanted, accepts) { return true }

  for g, group in @groups {
    if not is_within(group, center, radius) { continue }
    for k, run in @runs.chunk_up_to(g, runs_per_group) {
      n = g * runs_per_group + k
      if n == own_run or not is_within(run, center, radius) { continue }
      if @counts_down(n, center, radius, edit wanted, accepts) { return true }
    }
  }

  false
}

// Takes one from `wanted` for each point of run n that counts. It's true once no more are wanted.
fn Crowd.counts_down(
  self,
  n: Size,
  center: Vector,
  radius: F64,
  edit wanted: Int,
  accepts: fn(Size) -> Bool,
) -> Bool {
  for k, point in @points.chunk_up_to(n, run_size) {
    is_near = (point.position() - center).length_squared() <= radius * radius
    if is_near and accepts(n * run_size + k) { wanted -= 1 }
    if wanted <= 0 { return true }
  }

  false
}

fn is_within(box: Bounds<F64>, center: Vector, radius: F64) -> Bool {
  (center.max(box.low).min(box.high) - center).length_squared() <= radius * radius
}
