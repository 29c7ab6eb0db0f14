// scanfit DRAWING SCAN --mount REGION...
//
// Reads the two files, inspects the scan, prints the report, and exits with 0 if the part passes.
import cli
import io
import parallel
import system
import ./drawing { Drawing }
import ./input
import ./inspection { Inspection }
import ./order
import ./points { Points }
import ./reference { Reference }
import ./report
import ./units
import ./verdict { MinPoints }

// Aligns a scanned part with its drawing, and judges each region against its tolerance.
// Exits with 0 if the part passes, 1 if it doesn't, and 2 if the input can't be used.
data Options {
  drawing_file: cli.File,  // CSV with columns x_um,y_um,z_um,nx,ny,nz,region,tolerance_um
  scan_file: cli.File,  // CSV with columns x_um,y_um,z_um
  mounts: Mounts,  // a mounting surface to align on
  min_points: MinPoints = 10,  // a region with fewer scanned points is unmeasured
  spacing: Spacing?,  // the widest step between reference points; measured if it's left out
}

type Mounts = List<Text> where it.size > 0, "name at least one mounting surface"
type Spacing = Int where 0 <= it <= units.max_coordinate

Options is cli.Cli {
  drawing_file as "DRAWING",
  scan_file as "SCAN",
  mounts as "-m --mount REGION",
  min_points as "--min-points N",
  spacing as "--spacing UM"
}

type BadFile { name: Text, problem: Text }

fn read_file<T: Owned>(file: cli.File, parse: fn(Str) -> T fails input.BadLine) -> T {
  text = io.read_text(file.path()) catch e {
    problem = if e.reason is :not_utf8 {
      "it isn't UTF-8, so save it as CSV UTF-8"
    } else {
      "{e.reason}"
    }

    fail BadFile { name: file.text(), problem }
  }

  parse(text) catch e {
    fail BadFile { name: file.text(), problem: "line {e.line}: {e.problem}" }
  }
}

fn read_reference(options: Options) -> Reference {
  file = options.drawing_file
  reference =
    input.read_drawing_quickly(file.path()) else read_file(file, text => input.read_drawing(text))
  drawing.check(reference, options.mounts) catch e {
    fail BadFile { name: file.text(), problem: "{e}" }
  }

  reference
}

fn read_scan(file: cli.File) -> Points {
  input.read_scan_quickly(file.path())
    else Points.of(read_file(file, text => input.read_scan(text)))
}

// Each job starts with work for only one core, so they run side by side.
fn prepare(take reference: Reference, take scan: Points, options: Options) -> (Drawing, Points) {
  claim not result.0.has_cells() and result.1.size() == (old scan).size()

  var rows = reference, points = scan
  spacing = options.spacing.map(given => F64(given))
  parallel.both_complete(
    () => Drawing.new(replace(edit rows, Reference {}), options.mounts, spacing) catch _ {
      panic("it was checked")
    },
    () => order.arrange_scan(replace(edit points, Points.new())),
  )
}

fn inspect_scan(
  drawn: Drawing,
  scan: Points,
  as_read: Points,
  min_points: MinPoints,
) -> Inspection {
  claim result.measured.contacts.size == scan.size()

  match scan {
    :packed(points) => inspection.inspect(drawn, points, as_read, min_points)
    :wide(points) => inspection.inspect(drawn, points, as_read, min_points)
  }
}

// Writes the report, and returns the exit code.
fn conclude(drawn: Drawing, inspected: Inspection, min_points: MinPoints) -> u8 {
  claim if io.write_stdout returned _ {
    result == if inspected.has_passed_everywhere() { 0 } else { 1 }
  } else {
    result == 3
  }

  claim before io.write_stdout(text) {
    text.starts_with("Part: pass") == inspected.has_passed_everywhere()
  }

  io.write_stdout(report.report(drawn, inspected, min_points)) catch e {
    return io.report(3, "scanfit: the report is incomplete: {e}")
  }

  if inspected.verdicts.whole_part is :passed { 0 } else { 1 }
}

fn refuse(file: BadFile) -> u8 {
  io.report(2, "scanfit: {system.unquoted_line("{file.name}: {file.problem}")}")
}

fn main() -> u8 {
  // Apart from `--help`, it exits with 0 only after it has written the report on a part that
  // passed.
  claim if result == 0 {
    cli.report called or any conclude(_, inspected, _) returned code {
      code == 0 and inspected.has_passed_everywhere()
    }
  }

  // What's reported is an inspection of as many points as were read.
  claim before conclude(drawn, inspected, min_points) {
    any inspect_scan(drawing, _, _, least) returned found {
      identical(drawing, drawn) and least == min_points and identical(found, inspected)
    }
  }

  claim before inspect_scan(_, ordered, _, _) {
    any read_scan(_) returned scan { ordered.size() == scan.size() }
  }

  // The walk between cells is the one search that isn't proved, so no verdict is measured by it.
  claim before inspect_scan(drawn, _, _, _) { not drawn.has_cells() }

  options = cli.read<Options>("scanfit") catch e { return cli.report(e) }
  reference = read_reference(options) catch e { return refuse(e) }
  scan = read_scan(options.scan_file) catch e { return refuse(e) }

  (drawn, ordered) = prepare(reference, scan, options)
  conclude(drawn, inspect_scan(drawn, ordered, scan, options.min_points), options.min_points)
}
