import ./reference { ReferenceRow }
import ./shapes { drawing_of }
import ./sheets { Strip, named_under }

type Drawn = top | both_sides | sides_apart | solid | two_regions

fn rows_of(strip: Strip, drawn: Drawn) -> List<ReferenceRow> {
  match drawn {
    :top => strip.rows(:top)
    :both_sides => strip.rows(:top) + strip.rows(:under)
    :sides_apart => strip.rows(:top) + named_under(strip.rows(:under))
    :solid => strip.solid()
    :two_regions => strip.rows(:top).map(row => {
      ReferenceRow {
        ..row,
        region: if row.region == "base" { "base" } else { "rest" },
        tolerance: 50,
      }
    })
  }
}

test "each leg hangs from the one before, however the bracket is drawn" {
  set_time_limit(120s)
  (first, second) = each((90.0, 90.0), (60.0, -60.0), (-20.0, -20.0))
  strip = Strip { legs: [9000.0, 12_000.0, 7000.0], bends: [first, second], width: 7000.0 }
  flats = Flats.of(drawing_of(rows_of(strip, each(Drawn.all)), ["base"])) else panic("it has bends")
  legs = flats.all.filter(flat => flat.hinge is not none)
  expect legs.size == 2 and legs[1].parent.map(k => flats.all[k].center) == some(legs[0].center)
  for k, leg in legs {
    hinge = leg.hinge else panic("it has one")
    expect hinge.axis.y.abs() > 0.9999
    expect strip.legs[k + 1] - 2.0 < hinge.length < strip.legs[k + 1] + 1002.0

    // All the normals are on the top, or all on the underside.
    top = strip.rows(:top).filter(row => row.region == ["wall", "flange"][k])[0]
    expect (leg.normal.dot(top.normal) * flats.all[0].normal.z).is_near(1.0, 1e-3)
  }
}

test "a plate has no hinges, and nor has a bracket that's mounted on each leg" {
  plate = Strip { legs: [9000.0], bends: [], width: 7000.0 }
  expect Flats.of(drawing_of(rows_of(plate, each(Drawn.all)), ["base"])) is none
  bracket = Strip { ..plate, legs: [9000.0, 6000.0], bends: [90.0] }
  expect Flats.of(drawing_of(bracket.solid(), ["base", "wall"])) is none
}
