// These tests run the real main on a simulated machine.
import server/scenarios { CommandResult, run_command, write_file }
import ./shapes { Rectangle, mm, placement, rows_of, scan_of }

// A step of two small plates. The upper one is named in Japanese.
fn step() -> List<Rectangle> {
  [
    Rectangle {
      region: "base",
      corner: mm(0, 0, 0),
      across: mm(8, 0, 0),
      up: mm(0, 4, 0),
      tolerance: 50,
    },
    Rectangle { region: "上面", corner: mm(10, 0, 5), across: mm(4, 0, 0), up: mm(0, 4, 0) },
  ]
}

const drawing_header = "x_um,y_um,z_um,nx,ny,nz,region,tolerance_um\n"

fn drawing_csv() -> Text {
  drawing_header
    + rows_of(step(), 1000)
      .map(row => {
        "{row.at.x},{row.at.y},{row.at.z},0,0,1,{row.region},{row.tolerance}\n"
      })
      .join("")
}

// The step's own points, lifted by 300 µm. Those that `heights` numbers are raised by more.
fn scan_csv(heights: [(Size, F64)]) -> Text {
  var points = rows_of(step(), 1000).map(row => row.at + mm(0, 0, 0.3))
  for (number, height) in heights { points[number].z += height }
  "x_um,y_um,z_um\n" + points.map(at => "{at.x},{at.y},{at.z}\n").join("")
}

// One on each side of the base. Their pulls cancel, and nothing else keeps the step from sliding.
const strays = "3500,10000,300\n3500,-6000,300\n"

fn with_scan(scan: Str, scene: fn()) {
  scenarios.run(
    main,
    autostart: false,
    files: [("drawing.csv", drawing_csv()), ("scan.csv", scan)],
    scene,
  )
}

test "a good part's report" with scenarios {
  // The base's three bumps balance, so they don't tilt the fit.
  with_scan(scan_csv([(0, -20.0), (1, 30.0), (3, -10.0), (33, 80.0), (47, -99.5)]), () => {
    expect run_command("drawing.csv scan.csv --mount base") == CommandResult {
      stdout: """
        Part: pass
        The scan was turned by 0.00° and shifted to fit the mounting surfaces.
        They hold 3 of its 6 motions. The best fit of the whole part set the rest.

        Lengths are in µm. High is outside the drawing's surface, and low is inside it.
        Region        Verdict  Points  Tolerance  Lowest  At                   Highest  At
        base (mount)  pass         32      ±50.0   -20.0  (500, 500, -20)        +30.0  (1500, 500, 30)
        上面          pass         16     ±100.0   -99.5  (13500, 3500, 4901)    +80.0  (11500, 500, 5080)

        """,
    }
  })
}

test "a part that doesn't pass exits with 1, and the report says why" with scenarios {
  (scan, options, lines) = each(
    (scan_csv([(33, 101.0)]), "", ["Part: FAIL\n", "+101.0"]),
    (scan_csv([]) + strays, "", ["Part: FAIL\n", "no surface under 2 scanned points."]),
    (scan_csv([]), "--min-points 17", ["Part: UNMEASURED\n", "A region needs 17 points"]),
    (
      scan_csv([]),
      "--min-points 17 -m 上面",
      ["Part: UNALIGNED\n", "a mounting surface has too few points"],
    ),
    ("x_um,y_um,z_um\n", "", ["Part: UNMEASURED\n", "base (mount)  UNMEASURED       0"]),
  )

  with_scan(scan, () => {
    ran = run_command("drawing.csv scan.csv -m base {options}")
    expect ran.exit_code == 1 and ran.stderr == ""
    for line in lines { expect ran.stdout.contains(line) }
  })
}

// These few points never come to rest. Every reading is in tolerance, so a trusted fit would pass.
test "a fit that doesn't settle gets no verdict, and the report says why" with scenarios {
  sites = ["6000,0,8000,0,0,1", "1000,9000,1000,0,0,1", "5000,2000,6000,1,0,1"]
  scan = """
    x_um,y_um,z_um
    7000,1000,8000
    0,2000,9000
    2000,3000,2000
    8000,2000,4000
    6000,4000,8000
    0,4000,5000
    8000,9000,3000
    1000,0,4000
    1000,6000,7000
    """

  with_scan(scan, () => {
    write_file("few.csv", drawing_header + sites.map(site => "{site},base,5000\n").join(""))
    expect run_command("few.csv scan.csv -m base --min-points 1") == CommandResult {
      exit_code: 1,
      stdout: """
        Part: UNALIGNED
        The scan isn't aligned, so don't rely on the figures below: the fit didn't settle.

        Lengths are in µm. High is outside the drawing's surface, and low is inside it.
        Region        Verdict    Points  Tolerance   Lowest  At                  Highest  At
        base (mount)  UNALIGNED       9    ±5000.0  -4455.9  (3319, 1594, 1380)  +2033.5  (4104, 10903, 3034)

        """,
    }
  })
}

test "a mounting surface that's scanned along one line gets no verdict, and the report says why"
    with scenarios {
  lines = scan_csv([]).lines()
  with_scan((lines[..9] + lines[33..]).join("\n"), () => {
    ran = run_command("drawing.csv scan.csv -m base --min-points 8")
    expect ran.exit_code == 1 and ran.stdout.count("UNALIGNED") == 3
    expect ran.stdout.contains("too little of the mounting surfaces was scanned to hold the part.")
  })
}

test "a failed region's high and low areas are listed, the worst first" with scenarios {
  with_scan(scan_csv([(32, 150.0), (33, 170.0), (47, -240.0)]), () => {
    expect run_command("drawing.csv scan.csv -m base").stdout.ends_with("""
      Areas out of tolerance:
      Region  Area  Points  Across    Peak  At
      上面    low        1       0  -240.0  (13500, 3500, 4760)
      上面    high       2    1000  +170.0  (11500, 500, 5170)

      """)
  })
}

test "areas past the first ten are counted" with scenarios {
  with_scan(scan_csv(List.filled_by(16, i => (Size(32 + i), 200.0))), () => {
    ran = run_command("drawing.csv scan.csv -m base --spacing 100")
    expect ran.stdout.count("high") == 10 and ran.stdout.ends_with("上面    6 more       6\n")
  })
}

fn area_rows(ran: CommandResult) -> List<Text> {
  table = ran.stdout.cut_text("Areas out of tolerance:\n").1 else panic("it has the table")
  table.lines()[1..].map(line => line.words().list().join(" "))
}

test "areas with too few points are counted in one last row, however bad they are" with scenarios {
  (low, high) =
    ("上面 low 1 0 -240.0 (13500, 3500, 4760)", "上面 high 2 1000 +170.0 (11500, 500, 5170)")
  (least, rows) = each((1, "{low}; {high}"), (2, "{high}; 上面 1 small 1"), (3, "上面 2 small 3"))
  with_scan(scan_csv([(32, 150.0), (33, 170.0), (47, -240.0)]), () => {
    ran = run_command("drawing.csv scan.csv -m base --min-area-points {least}")
    expect ran.exit_code == 1 and area_rows(ran).join("; ") == rows

    usual = run_command("drawing.csv scan.csv -m base")
    expect ran.stdout.cut_text("Areas").0 == usual.stdout.cut_text("Areas").0
  })
}

test "strays aren't small, even if there are too many to leave out" with scenarios {
  count = each(1, 5, 7)
  lifted = List.filled_by(count, k => (Size(32 + k), 9000.0 * F64(k + 1)))
  with_scan(scan_csv(lifted + [(47, -240.0)]), () => {
    usual = area_rows(run_command("drawing.csv scan.csv -m base"))
    expect usual.size == count + 1
    expect area_rows(run_command("drawing.csv scan.csv -m base --min-area-points 99"))
      == usual[..count] + ["上面 1 small 1"]
  })
}

test "--min-area-points is read and refused as --min-points is" with scenarios {
  value = each("0", "-1", "1.5", "few", "", "+2", "2 OPTION 3", "0 OPTION 3", "9".repeat(20))
  with_scan(scan_csv([]), () => {
    command = "drawing.csv scan.csv -m base OPTION {value}"
    usual = run_command(command.replace("OPTION", "--min-points"))
    expect run_command(command.replace("OPTION", "--min-area-points")) == CommandResult {
      ..usual,
      stderr: usual.stderr.replace("--min-points", "--min-area-points"),
    }
  })
}

test "a wider spacing lets the surface reach further" with scenarios {
  with_scan(scan_csv([]) + strays, () => {
    expect run_command("drawing.csv scan.csv -m base --spacing 4000").exit_code == 0
  })
}

// Leaves out these lines of the scan, whose points are numbered from 0.
fn scan_without(numbers: [Int]) -> Text {
  var text = ""
  for k, line in scan_csv([]).lines() {
    if not numbers.has(k - 1) { text.add("{line}\n") }
  }

  text
}

test "a region's own limit wins, and only checked regions' gaps are reported" with scenarios {
  (options, exit_code, verdict) = each(
    ("--max-gap 上面=1000", 0, "pass"),
    ("--max-gap 上面=999", 1, "INCOMPLETE"),
    ("--max-gap 上面=1000 --max-gap 0", 0, "pass"),
    ("--max-gap 1000 --max-gap 上面=999", 1, "INCOMPLETE"),
  )

  with_scan(scan_without([37, 38]), () => {
    ran = run_command("drawing.csv scan.csv -m base {options}")
    expect ran.exit_code == exit_code and ran.stdout.starts_with("Part: {verdict}\n")
    table = ran.stdout.cut_text("\nGaps in the scan:\n").1 else panic("it has the table")
    expect table.contains("1000  (11500, 1500, 5000)\n")
    expect table.contains("base") == (options.count("--max-gap") == 2)
  })
}

test "bare areas are listed last, and those past the first ten are counted" with scenarios {
  with_scan(scan_without(List.filled_by(16, k => 32 + k)), () => {
    command = "drawing.csv scan.csv -m base --max-gap 500"
    expect run_command("{command} --spacing 1000").stdout.contains("上面    bare      16    4243")
    ran = run_command("{command} --spacing 100")
    expect ran.stdout.count("bare") == 10 and ran.stdout.ends_with("上面    6 more       6\n")
  })
}

test "gaps aren't reported if the scan isn't aligned" with scenarios {
  with_scan(scan_without([37, 38]), () => {
    command = "drawing.csv scan.csv -m base --min-points 33"
    expect run_command("{command} --max-gap 0") == run_command(command)
  })
}

test "a limit that can't be used is refused by name, even if a later one would win" with scenarios {
  bad_limit = "the limit must be a whole number from 0 to 25000000"
  (value, message) = each(
    ("-1", "--max-gap -1: {bad_limit}"),
    ("base=1.5", "--max-gap base=1.5: {bad_limit}"),
    ("lip=500", "drawing.csv: it has no region named lip"),
  )

  with_scan(scan_csv([]), () => {
    expect run_command("drawing.csv scan.csv -m base --max-gap {value} --max-gap 9")
      == CommandResult { exit_code: 2, stderr: "scanfit: {message}\n" }
  })
}

// The first of the coarse sites is further from the border than the fine ones reach.
test "a good part with a fine region beside a coarse one passes" with scenarios {
  fine = Rectangle { region: "fine", corner: mm(0, 0, 0), across: mm(2, 0, 0), up: mm(0, 4, 0) }
  coarse = Rectangle { ..fine, region: "coarse", corner: mm(2, 0, 0), across: mm(8, 0, 0) }
  drawn = (rows_of([fine], 100) + rows_of([coarse], 2000)).map(row => {
    "{row.at.x},{row.at.y},0,0,0,1,{row.region},50\n"
  })

  scanned = rows_of([fine, coarse], 250).map(row => "{row.at.x},{row.at.y},0\n")
  with_scan("x_um,y_um,z_um\n" + scanned.join(""), () => {
    write_file("drawing.csv", drawing_header + drawn.join(""))
    expect run_command("drawing.csv scan.csv -m fine {each("", "--spacing 2000")}").exit_code == 0
  })
}

test "input that can't be used exits with 2, and prints no report" with scenarios {
  (arguments, message) = each(
    ("drawing.csv lost.csv -m base", "lost.csv: no such file or folder"),
    ("drawing.csv scan.csv -m base", "scan.csv: line 2: z_um isn't a number"),
    ("drawing.csv scan.csv -m bass", "drawing.csv: it has no region named bass"),
    ("shift_jis.csv scan.csv -m base", "shift_jis.csv: it isn't UTF-8, so save it as CSV UTF-8"),
  )

  with_scan("x_um,y_um,z_um\n1,2,?\n", () => {
    write_file("shift_jis.csv", [0x8f, 0xe3, 0x96, 0xca])
    expect run_command(arguments) == CommandResult { exit_code: 2, stderr: "scanfit: {message}\n" }
  })
}

test "a command needs a mounting surface, and a minimum above 0" with scenarios {
  with_scan(scan_csv([]), () => {
    ran = run_command("drawing.csv scan.csv {each("", "-m base --min-points 0")}")
    expect ran.exit_code == 2 and ran.stdout == ""
  })
}
