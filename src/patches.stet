// Gathers a region's bare sites into patches, which the report calls areas.
import graph { UnionFind }
import extra/space { Bounds }
import ./areas { Cube }
import ./drawing { Drawing, Region, Thickness }
import ./gaps { Gap }

pub data Patch { widest: Gap, point_count: Size, bounds: Bounds<F64> }

fn Patch.of(gap: Gap) -> Patch {
  Patch { widest: gap, point_count: 1, bounds: Bounds { low: gap.at, high: gap.at } }
}

fn Patch.absorb(edit self, other: Patch) {
  if other.widest.rank() < @widest.rank() { @widest = other.widest }
  @point_count += other.point_count
  @bounds = @bounds.union(other.bounds)
}

// As with flaws, a patch is made of cubes that touch. But a site also touches the cubes by its far
// side, so a patch's two sides are joined however thick the sheet is. The widest comes first.
pub fn group(
  drawing: Drawing,
  thicknesses: [Thickness],
  region: Region,
  bare: [Gap],
) -> List<Patch> {
  side = areas.cube_side(region, region.site_ids.size)
  var numbers = Map<Cube, Size>(), in_cubes = List<Patch>(), ends = Set<(Size, Cube)>()
  for gap in bare {
    cube = Cube.around(gap.at, side)
    n = numbers.get_or_insert(cube, in_cubes.size)
    if n < in_cubes.size {
      in_cubes[n].absorb(Patch.of(gap))
    } else {
      in_cubes.push(Patch.of(gap))
      ends.add((n, cube))
    }

    far_end = gap.at - drawing.site(gap.site_id).normal * thicknesses[gap.site_id].depth
    ends.add((n, Cube.around(far_end, side)))
  }

  var joined = UnionFind.new()
  for (n, cube) in ends {
    cube.each_touching(next => {
      if numbers.get(next) is some(other) { _ = joined.union(n, other) }
    })
  }

  var by_root = Map<Size, Patch>()
  for n, more in in_cubes {
    root = joined.find(n)
    if edit by_root.get(root) is some(patch) { patch.absorb(more) } else { by_root[root] = more }
  }

  by_root.values().sorted_by(patch => patch.widest.rank())
}
