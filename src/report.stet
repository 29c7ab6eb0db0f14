// Words an inspection for the inspector.
import unicode
import ./areas { Listing, MinAreaPoints }
import ./drawing { Drawing, Region }
import ./gaps { Gap }
import ./inspection { Inspection }
import ./tally { Tally }
import ./units { Length, Vector }
import ./verdict { MinPoints, Verdict }

// A noisy scan can have thousands of areas, so a region's milder ones are only counted.
const max_listed_areas = 10

pub fn report(
  drawing: Drawing,
  inspection: Inspection,
  min_points: MinPoints,
  min_area_points: MinAreaPoints,
) -> Text {
  claim result.starts_with("Part: pass") == inspection.has_passed_everywhere()

  var text = "Part: {inspection.verdicts.whole_part.label}\n{remarks(inspection, min_points)}\n"
  text.add("Lengths are in µm. High is outside the drawing's surface, and low is inside it.\n")
  text.add(region_table(drawing, inspection))
  if inspection.verdicts.regions.has(:failed) {
    text.add("\nAreas out of tolerance:\n{area_table(drawing, inspection, min_area_points)}")
  }

  if not inspection.gaps.is_empty() {
    text.add("\nGaps in the scan:\n{gap_table(drawing, inspection)}")
  }

  if inspection.gaps.any(each => each is some(gaps) and gaps.has_bare) {
    text.add(
      "\nAreas where metal is missing or wasn't scanned:\n{patch_table(drawing, inspection)}"
    )
  }

  text
}

fn remarks(inspection: Inspection, min_points: MinPoints) -> Text {
  var text = ""
  if inspection.verdicts.doubt is some(doubt) {
    text.add("The scan isn't aligned, so don't rely on the figures below: {doubt.reason}.\n")
  } else {
    degrees = inspection.alignment.fit.motion.angle().to_degrees()
    text.add(
      "The scan was turned by {degrees.to_fixed(2)}° and shifted to fit the mounting surfaces.\n"
    )
    held = inspection.alignment.fit.held
    if held < 6 {
      text.add("They hold {held} of its 6 motions. The best fit of the whole part set the rest.\n")
    }
  }

  if inspection.verdicts.regions.has(:unmeasured) {
    text.add("A region needs {min_points.with_noun("point", "points")} to be measured.\n")
  }

  beyond = inspection.measured.tallies.sum(readings => readings.beyond)
  if beyond > 0 {
    text.add(
      "The drawing has no surface under {beyond.with_noun("scanned point", "scanned points")}.\n"
    )
  }

  text
}

fn region_table(drawing: Drawing, inspection: Inspection) -> Text {
  var rows: List<List<Text>> = [
    ["Region", "Verdict", "Points", "Tolerance", "Lowest", "At", "Highest", "At"],
  ]
  for r, region in drawing.regions {
    rows.push(region_row(region, inspection.verdicts.regions[r], inspection.measured.tallies[r]))
  }

  unicode.format_table(rows, [:left, :left, :right, :right, :right, :left, :right, :left])
}

fn region_row(region: Region, judged: Verdict, readings: Tally) -> List<Text> {
  claim result.size >= 2 and (result[1] == "pass") == (judged is :passed)

  var row: List<Text> = [
    if region.is_mounting { "{region.name} (mount)" } else { region.name },
    judged.label,
    "{readings.measured}",
    "±{region.tolerance}",
  ]

  if readings.extremes is some(ends) {
    for end in [ends.lowest, ends.highest] { row.extend([signed(end.deviation), position(end.at)]) }
  }

  row
}

fn area_table(drawing: Drawing, inspection: Inspection, min_area_points: MinAreaPoints) -> Text {
  var rows: List<List<Text>> = [["Region", "Area", "Points", "Across", "Peak", "At"]]
  for r, region in drawing.regions {
    Listing { listed, more, small } =
      Listing.of(inspection.areas[r], min_area_points, max_listed_areas)
    for area in listed {
      rows.push([
        region.name,
        if area.peak.deviation > 0 { "high" } else { "low" },
        "{area.point_count}",
        "{whole(area.bounds.size().length())}",
        signed(area.peak.deviation),
        position(area.peak.at),
      ])
    }

    if not more.is_empty() {
      rows.push(count_row(region, "more", more.map(area => area.point_count)))
    }

    if not small.is_empty() {
      rows.push(count_row(region, "small", small.map(area => area.point_count)))
    }
  }

  unicode.format_table(rows, [:left, :left, :right, :right, :right, :left])
}

fn count_row(region: Region, kind: Str, point_counts: [Size]) -> List<Text> {
  [region.name, "{point_counts.size} {kind}", "{point_counts.sum()}"]
}

fn gap_table(drawing: Drawing, inspection: Inspection) -> Text {
  var rows: List<List<Text>> = [["Region", "Limit", "Widest", "At"]]
  for r, region in drawing.regions {
    gaps = inspection.gaps[r] else continue
    rows.push([region.name, "{gaps.limit}", width_of(gaps.widest), position(gaps.widest.at)])
  }

  unicode.format_table(rows, [:left, :right, :right, :left])
}

fn patch_table(drawing: Drawing, inspection: Inspection) -> Text {
  var rows: List<List<Text>> = [["Region", "Area", "Points", "Across", "Widest", "At"]]
  for r, region in drawing.regions {
    gaps = inspection.gaps[r] else continue
    listed = gaps.patches.first_items(max_listed_areas)
    for patch in listed {
      rows.push([
        region.name,
        "bare",
        "{patch.point_count}",
        "{whole(patch.bounds.size().length())}",
        width_of(patch.widest),
        position(patch.widest.at),
      ])
    }

    rest = gaps.patches[listed.size..]
    if not rest.is_empty() {
      rows.push(count_row(region, "more", rest.map(patch => patch.point_count)))
    }
  }

  unicode.format_table(rows, [:left, :left, :right, :right, :right, :left])
}

fn width_of(gap: Gap) -> Text {
  if gap.width.is_finite() { "{whole(gap.width)}" } else { "∞" }
}

fn signed(length: Length) -> Text {
  if length > 0 { "+{length}" } else { "{length}" }
}

fn position(at: Vector) -> Text { "({whole(at.x)}, {whole(at.y)}, {whole(at.z)})" }

fn whole(length: F64) -> Int {
  length.round().to_int() else panic("coordinates are limited")
}
