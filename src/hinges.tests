import ./shapes { drawing_of, mm, placement }
import ./sheets { Grid, Side, Strip }

test "each spring is measured from a start that slants through the sheet, and can be bent back" {
  set_time_limit(120s)
  (first, second) = each((90.0, 90.0), (45.0, -45.0), (-10.0, 10.0))
  strip = Strip { legs: [14_000.0, 16_000.0, 12_000.0], bends: [first, second], width: 6000.0 }
  drawing = drawing_of(strip.rows(:top) + strip.rows(:under), ["base"])
  flats = Flats.of(drawing) else panic("it has bends")
  sprung = Strip { ..strip, bends: [first - 3.0, second + 2.0] }
  scan = sprung.rows(each(Side.all), Grid { phase: 0.4 }).map(row => row.at)

  slanting = Pose.rigid(flats, placement(vec3(1.0, 4.0, -2.0), mm(0.5, 0.3, 0)))
  rough = fit(drawing, flats, scan, slanting, :middle).pose
  fine = fit(drawing, flats, scan, Pose { ..rough, motion: Motion.identity() }, :nearest_side).pose
  for pose in [rough, fine] {
    expect pose.motion.angle().to_degrees() < 0.5
    for k, degrees in [0.0, 3.0, 2.0] {
      expect pose.springs[k].abs().to_degrees().is_near(degrees, 0.5)
    }
  }

  contacts = drawing.contacts(fine.bent_back(flats, scan), fine.motion)
  expect contacts.all(contact => contact.deviation().abs() < drawing.tolerance_at(contact))
}
