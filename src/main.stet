// scanfit DRAWING SCAN --mount REGION...
//
// Reads the two files, inspects the scan, prints the report, and exits with 0 if the part passes.
import cli
import io
import parallel
import system
import ./areas { MinAreaPoints }
import ./drawing { Drawing }
import ./input
import ./inspection { Inspection }
import ./limits { MaxGap }
import ./order
import ./points { Point, Points }
import ./reference { Reference }
import ./report
import ./units
import ./verdict { MinPoints }

// Aligns a scanned part with its drawing, and judges each region against its tolerance.
// Exits with 0 if the part passes, 1 if it doesn't, and 2 if the input can't be used.
data Options {
  drawing_file: cli.File,      // CSV with columns x_um,y_um,z_um,nx,ny,nz,region,tolerance_um
  scan_file: cli.File,         // CSV with columns x_um,y_um,z_um
  mounts: Mounts,              // a mounting surface to align on
  min_points: MinPoints = 10,  // a region with fewer scanned points is unmeasured
  // an area out of tolerance with fewer points is counted instead of listed, unless it has a stray
  min_area_points: MinAreaPoints = 1,
  spacing: Spacing?,  // the widest step between reference points; measured if it's left out
  // how far a reference point may be from scanned metal, in one region or all
  max_gaps: List<Text>,
}

type Mounts = List<Text> where it.size > 0, "name at least one mounting surface"
type Spacing = Int where 0 <= it <= units.max_coordinate

Options is cli.Cli {
  drawing_file as "DRAWING",
  scan_file as "SCAN",
  mounts as "-m --mount REGION",
  min_points as "--min-points N",
  min_area_points as "--min-area-points N",
  spacing as "--spacing UM",
  max_gaps as "--max-gap [REGION=]UM"
}

// `name` is a file's, or an option with its value.
type BadInput { name: Text, problem: Text }

fn read_max_gap(value: Str) -> MaxGap {
  MaxGap.read(value) else fail BadInput {
    name: "--max-gap {value}",
    problem: "the limit must be a whole number from 0 to {units.max_coordinate}",
  }
}

fn read_file<T: Owned>(file: cli.File, parse: fn(Str) -> T fails input.BadLine) -> T {
  text = io.read_text(file.path()) catch e {
    problem = if e.reason is :not_utf8 {
      "it isn't UTF-8, so save it as CSV UTF-8"
    } else {
      "{e.reason}"
    }

    fail BadInput { name: file.text(), problem }
  }

  parse(text) catch e {
    fail BadInput { name: file.text(), problem: "line {e.line}: {e.problem}" }
  }
}

fn read_reference(options: Options, max_gaps: [MaxGap]) -> Reference {
  file = options.drawing_file
  reference =
    input.read_drawing_quickly(file.path()) else read_file(file, text => input.read_drawing(text))
  named = copy options.mounts + max_gaps.filter_map(each => each.region)
  drawing.check(reference, named) catch e { fail BadInput { name: file.text(), problem: "{e}" } }

  reference
}

fn read_scan(file: cli.File) -> Points {
  input.read_scan_quickly(file.path())
    else Points.of(read_file(file, text => input.read_scan(text)))
}

// Each job starts with work for only one core, so they run side by side.
fn prepare(take reference: Reference, take scan: Points, options: Options) -> (Drawing, Points) {
  claim not result.0.has_cells() and result.1.size() == (old scan).size()

  var rows = reference, points = scan
  spacing = options.spacing.map(given => F64(given))
  parallel.both_complete(
    () => Drawing.new(replace(edit rows, Reference {}), options.mounts, spacing) catch _ {
      panic("it was checked")
    },
    () => order.arrange_scan(replace(edit points, Points.new())),
  )
}

fn inspect_scan(
  drawn: Drawing,
  scan: Points,
  as_read: Points,
  min_points: MinPoints,
  max_gaps: [MaxGap],
) -> Inspection {
  claim result.measured.contacts.size == scan.size()

  match scan {
    :packed(points) => inspect_points(drawn, points, as_read, min_points, max_gaps)
    :wide(points) => inspect_points(drawn, points, as_read, min_points, max_gaps)
  }
}

fn inspect_points<P: Point>(
  drawn: Drawing,
  points: [P],
  as_read: Points,
  min_points: MinPoints,
  max_gaps: [MaxGap],
) -> Inspection {
  claim result.measured.contacts.size == points.size

  // Each region's gaps are checked against the limit that the options give it.
  claim any Inspection.check_gaps(_, _, _, by_region) returned _ {
    by_region.size == drawn.regions.size and every r, region in drawn.regions {
      by_region[r] == limits.limit_for(region.name, max_gaps)
    }
  }

  var inspected = inspection.inspect(drawn, points, as_read, min_points)
  inspected.check_gaps(
    drawn,
    points,
    drawn.regions.map(region => limits.limit_for(region.name, max_gaps)),
  )
  inspected
}

// Writes the report, and returns the exit code.
fn conclude(
  drawn: Drawing,
  inspected: Inspection,
  min_points: MinPoints,
  min_area_points: MinAreaPoints,
) -> u8 {
  claim if io.write_stdout returned _ {
    result == if inspected.has_passed_everywhere() { 0 } else { 1 }
  } else {
    result == 3
  }

  claim before io.write_stdout(text) {
    text.starts_with("Part: pass") == inspected.has_passed_everywhere()
  }

  io.write_stdout(report.report(drawn, inspected, min_points, min_area_points)) catch e {
    return io.report(3, "scanfit: the report is incomplete: {e}")
  }

  if inspected.verdicts.whole_part is :passed { 0 } else { 1 }
}

fn refuse(bad: BadInput) -> u8 {
  io.report(2, "scanfit: {system.unquoted_line("{bad.name}: {bad.problem}")}")
}

fn main() -> u8 {
  // Apart from `--help`, it exits with 0 only after it has written the report on a part that
  // passed.
  claim if result == 0 {
    cli.report called or any conclude(_, inspected, _, _) returned code {
      code == 0 and inspected.has_passed_everywhere()
    }
  }

  // What's reported is an inspection of as many points as were read.
  claim before conclude(drawn, inspected, min_points, _) {
    any inspect_scan(drawing, _, _, least, _) returned found {
      identical(drawing, drawn) and least == min_points and identical(found, inspected)
    }
  }

  claim before inspect_scan(_, ordered, _, _, _) {
    any read_scan(_) returned scan { ordered.size() == scan.size() }
  }

  // The walk between cells is the one search that isn't proved, so no verdict is measured by it.
  claim before inspect_scan(drawn, _, _, _, _) { not drawn.has_cells() }

  options = cli.read<Options>("scanfit") catch e { return cli.report(e) }
  max_gaps = options.max_gaps.map(value => read_max_gap(value)) catch e { return refuse(e) }
  reference = read_reference(options, max_gaps) catch e { return refuse(e) }
  scan = read_scan(options.scan_file) catch e { return refuse(e) }

  (drawn, ordered) = prepare(reference, scan, options)
  inspected = inspect_scan(drawn, ordered, scan, options.min_points, max_gaps)
  conclude(drawn, inspected, options.min_points, options.min_area_points)
}
