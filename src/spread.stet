// Where some points lie, and the directions in which they spread.
import vectors { vec3 }
import ./solver
import ./units { Vector }

// The axes are at right angles and right-handed, and go from the least variance to the most.
pub data Spread { center: Vector, axes: [Vector; 3], variances: [F64; 3] }

// Each group counts the same, however many points it has.
pub fn Spread.of(groups: [List<Vector>]) -> Spread {
  require groups.size > 0, groups.all(group => group.size > 0)

  var center = vec3(0.0, 0.0, 0.0)
  for group in groups {
    for point in group { center += point / F64(groups.size * group.size) }
  }

  var covariance = [[0.0; 3]; 3]
  for group in groups {
    for point in group {
      offset = point - center
      for i in 0..3 {
        for j in 0..3 {
          covariance[i][j] += offset.component(i) * offset.component(j)
            / F64(groups.size * group.size)
        }
      }
    }
  }

  modes = solver.modes_of(covariance)
  axes = modes.map(mode => vec3(mode.vector[0], mode.vector[1], mode.vector[2]))
  Spread {
    center,
    axes: [axes[0], axes[1], axes[0].cross(axes[1])],
    variances: [modes[0].value, modes[1].value, modes[2].value],
  }
}

test "a line spreads only along itself" {
  spread = Spread.of([[vec3(1.0, 0.0, 0.0)], List.filled(4, vec3(1.0, 6.0, 0.0))])
  expect spread.center == vec3(1.0, 3.0, 0.0) and spread.variances == [0.0, 0.0, 9.0]
  expect spread.axes[2].abs() == vec3(0.0, 1.0, 0.0)
}
