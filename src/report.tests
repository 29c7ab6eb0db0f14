// Whole reports on small brackets, whose drawings have both sides of the sheet.
import vectors { vec3 }
import ./reference { ReferenceRow }
import ./motion { Motion }
import ./shapes { drawing_of, inspect_any_order, mm, placement }
import ./sheets { Grid, Side, Strip, both_sides, named_under }
import ./units { Vector }

fn l_bracket() -> Strip {
  Strip { legs: [10_000.0, 6000.0], bends: [90.0], width: 4000.0 }
}

fn z_bracket() -> Strip {
  Strip { legs: [10_000.0, 6000.0, 4000.0], bends: [90.0, -90.0], width: 4000.0 }
}

// One side of the bracket, with a tab that keeps it from sliding along its width.
fn with_tab(strip: Strip, side: Side, bend_steps: Int) -> List<ReferenceRow> {
  strip.rows(side, Grid { bend_steps }) + List.filled_by(15, k => ReferenceRow {
    at: mm(F64(3 + k / 3), -2.5 - side.sign / 2.0, F64(-3 - k % 3)),
    normal: vec3(0.0, -side.sign, 0.0),
    region: "tab",
    tolerance: 50,
  })
}

fn solid(strip: Strip, bend_steps: Int) -> List<ReferenceRow> {
  both_sides(with_tab(strip, :top, bend_steps), with_tab(strip, :under, bend_steps))
}

// The scanned point that belongs near `at`, in mm, is moved by `by`, in µm.
data Nudge { at: (F64, F64, F64), by: (F64, F64, F64) }

// These balance, so they don't move the fit. The bend's first row is `bend_x` along the base.
fn noise(bend_x: F64) -> List<Nudge> {
  [
    Nudge { at: (4, 2, 0), by: (0, 0, -20) },
    Nudge { at: (5, 2, 0), by: (0, 0, 30) },
    Nudge { at: (7, 2, 0), by: (0, 0, -10) },
    Nudge { at: (bend_x, 1, 0), by: (0, 0, 20) },
    Nudge { at: (bend_x, 3, 0), by: (0, 0, -20) },
    Nudge { at: (12, 0, -5), by: (-20, 0, 0) },
    Nudge { at: (12, 1, -5), by: (30, 0, 0) },
    Nudge { at: (12, 3, -5), by: (-10, 0, 0) },
    Nudge { at: (4, -3, -4), by: (0, 20, 0) },
    Nudge { at: (5, -3, -4), by: (0, -30, 0) },
    Nudge { at: (7, -3, -4), by: (0, 10, 0) },
  ]
}

fn quarter_turn() -> Motion { placement(vec3(0.0, 0.0, 90.0), mm(20, 10, 3)) }

fn report_on(
  drawn: [ReferenceRow],
  scanned: [ReferenceRow],
  nudges: [Nudge],
  placed: Motion,
) -> Text {
  var points = scanned.map(row => row.at)
  for Nudge { at, by } in nudges {
    k = points.find_min_by(point => (point - mm(at.0, at.1, at.2)).length()) else panic("no points")
    points[k] += vec3(by.0, by.1, by.2)
  }

  drawing = drawing_of(drawn, ["base", "wall", "tab"])
  scan = points.map(point => placed.apply(point).map(part => (part * 1e3).round() / 1e3))
  report(drawing, inspect_any_order(drawing, scan, 10), 10, 1)
}

test "a good point beside a bend isn't measured against the far side" {
  set_time_limit(480s)
  drawn = solid(l_bracket(), 3)
  nudges = noise(11) + [
    Nudge { at: (8, 2, 0), by: (0, 0, -6) },
    Nudge { at: (9, 2, 0), by: (0, 0, 12) },
    Nudge { at: (10, 2, 0), by: (0, 0, -6) },
  ]

  expect report_on(drawn, drawn, nudges, quarter_turn()) == """
    Part: pass
    The scan was turned by 90.00° and shifted to fit the mounting surfaces.

    Lengths are in µm. High is outside the drawing's surface, and low is inside it.
    Region        Verdict  Points  Tolerance  Lowest  At                    Highest  At
    base (mount)  pass        110      ±50.0   -20.0  (4000, 2000, -20)       +30.0  (5000, 2000, 30)
    bends         pass         20     ±300.0   -17.3  (11000, 3000, -288)     +17.3  (11000, 1000, -248)
    wall (mount)  pass         70     ±100.0   -20.0  (11980, 0, -5000)       +30.0  (12030, 1000, -5000)
    tab (mount)   pass         30      ±50.0   -20.0  (4000, -2980, -4000)    +30.0  (5000, -3030, -4000)

    """
}

test "a dent beside a bend has its own depth" {
  set_time_limit(480s)
  drawn = solid(z_bracket(), 3)
  nudges = noise(11) + [
    Nudge { at: (13, 1, -10), by: (0, 0, 10) },
    Nudge { at: (13, 2, -9), by: (0, 0, -250) },
    Nudge { at: (15, 3, -9), by: (0, 0, -40) },
    Nudge { at: (16, 1, -9), by: (0, 0, 60) },
  ]

  expect report_on(drawn, drawn, nudges, quarter_turn()) == """
    Part: FAIL
    The scan was turned by 90.00° and shifted to fit the mounting surfaces.

    Lengths are in µm. High is outside the drawing's surface, and low is inside it.
    Region        Verdict  Points  Tolerance  Lowest  At                    Highest  At
    base (mount)  pass        110      ±50.0   -20.0  (4000, 2000, -20)       +30.0  (5000, 2000, 30)
    bends         pass         40     ±300.0   -17.3  (11000, 3000, -288)     +17.3  (11000, 1000, -248)
    wall (mount)  pass         70     ±100.0   -20.0  (11980, 0, -5000)       +30.0  (12030, 1000, -5000)
    flange        FAIL         50     ±200.0  -250.0  (13000, 2000, -9250)    +60.0  (16000, 1000, -8940)
    tab (mount)   pass         30      ±50.0   -20.0  (4000, -2980, -4000)    +30.0  (5000, -3030, -4000)

    Areas out of tolerance:
    Region  Area  Points  Across    Peak  At
    flange  low        1       0  -250.0  (13000, 2000, -9250)

    """
}

test "the outside of a bracket isn't laid on its inside" {
  set_time_limit(480s)
  scanned = with_tab(l_bracket(), :top, 4)
  expect report_on(solid(l_bracket(), 4), scanned, noise(10.8), quarter_turn()) == """
    Part: pass
    The scan was turned by 90.00° and shifted to fit the mounting surfaces.

    Lengths are in µm. High is outside the drawing's surface, and low is inside it.
    Region        Verdict  Points  Tolerance  Lowest  At                    Highest  At
    base (mount)  pass         55      ±50.0   -20.0  (4000, 2000, -20)       +30.0  (5000, 2000, 30)
    bends         pass         15     ±300.0   -18.5  (10765, 3000, -172)     +18.5  (10765, 1000, -132)
    wall (mount)  pass         35     ±100.0   -20.0  (11980, 0, -5000)       +30.0  (12030, 1000, -5000)
    tab (mount)   pass         15      ±50.0   -20.0  (4000, -2980, -4000)    +30.0  (5000, -3030, -4000)

    """
}

test "undersides that weren't scanned are unmeasured" {
  set_time_limit(480s)
  top = with_tab(l_bracket(), :top, 4)
  drawn = both_sides(top, named_under(with_tab(l_bracket(), :under, 4)))
  expect report_on(drawn, top, noise(10.8), placement(mm(0, 0, 0), mm(-0.7, 0.3, -0.7))) == """
    Part: UNMEASURED
    The scan was turned by 0.00° and shifted to fit the mounting surfaces.
    A region needs 10 points to be measured.

    Lengths are in µm. High is outside the drawing's surface, and low is inside it.
    Region        Verdict     Points  Tolerance  Lowest  At                    Highest  At
    base (mount)  pass            55      ±50.0   -20.0  (4000, 2000, -20)       +30.0  (5000, 2000, 30)
    base_under    UNMEASURED       0      ±50.0
    bends         pass            15     ±300.0   -18.5  (10765, 3000, -172)     +18.5  (10765, 1000, -132)
    bends_under   UNMEASURED       0     ±300.0
    wall (mount)  pass            35     ±100.0   -20.0  (11980, 0, -5000)       +30.0  (12030, 1000, -5000)
    wall_under    UNMEASURED       0     ±100.0
    tab (mount)   pass            15      ±50.0   -20.0  (4000, -2980, -4000)    +30.0  (5000, -3030, -4000)
    tab_under     UNMEASURED       0      ±50.0

    """
}

test "a dent in a scan of one side isn't reported as a bump" {
  set_time_limit(480s)
  scanned = with_tab(z_bracket(), :top, 5)
  nudges = noise(10.6)
    + [Nudge { at: (15, 3, -9), by: (0, 0, -250) }, Nudge { at: (16, 1, -9), by: (0, 0, 60) }]
  expect report_on(solid(z_bracket(), 5), scanned, nudges, quarter_turn()) == """
    Part: FAIL
    The scan was turned by 90.00° and shifted to fit the mounting surfaces.

    Lengths are in µm. High is outside the drawing's surface, and low is inside it.
    Region        Verdict  Points  Tolerance  Lowest  At                    Highest  At
    base (mount)  pass         55      ±50.0   -20.0  (4000, 2000, -20)       +30.0  (5000, 2000, 30)
    bends         pass         40     ±300.0   -19.0  (10618, 3000, -118)     +19.0  (10618, 1000, -78)
    wall (mount)  pass         35     ±100.0   -20.0  (11980, 0, -5000)       +30.0  (12030, 1000, -5000)
    flange        FAIL         25     ±200.0  -250.0  (15000, 3000, -9250)    +60.0  (16000, 1000, -8940)
    tab (mount)   pass         15      ±50.0   -20.0  (4000, -2980, -4000)    +30.0  (5000, -3030, -4000)

    Areas out of tolerance:
    Region  Area  Points  Across    Peak  At
    flange  low        1       0  -250.0  (15000, 3000, -9250)

    """
}

test "a dent doesn't outweigh the outline that tells which side of the tab was scanned" {
  set_time_limit(480s)
  channel = Strip { ..z_bracket(), bends: [90.0, 90.0], radius: 2000.0 }
  top = with_tab(channel, :top, 5)
  drawn = top + named_under(with_tab(channel, :under, 5))
  dent =
    each(Nudge { at: (13, 1, -3), by: (-400, 0, 0) }, Nudge { at: (4, -3, -4), by: (0, 250, 0) })
  expect report_on(drawn, top, [dent], quarter_turn()).contains("tab_under     UNMEASURED       0")
}

// A line across one of the bends of `coarse_bracket`, which have a radius of 6000.
fn wide_bend(is_upper: Bool, degrees: F64) -> List<ReferenceRow> {
  normal = vec3(-degrees.to_radians().sin(), 0.0, degrees.to_radians().cos())
  at = if is_upper { mm(32, 0, 18) + normal * 6000.0 } else { mm(20, 0, 6) - normal * 6000.0 }
  line_from(at, normal, "bends")
}

fn line_from(start: Vector, normal: Vector, region: Text) -> List<ReferenceRow> {
  List.filled_by(5, k => {
    ReferenceRow { at: start + mm(0, F64(2 * k), 0), normal, region, tolerance: 50 }
  })
}

// One side of a Z bracket with a tab. Its steps are 2000 on the flats, and 18 degrees on the bends.
fn coarse_bracket() -> List<ReferenceRow> {
  var rows = List<ReferenceRow>()
  for x in 0..=20 by 2 {
    rows.append(line_from(mm(F64(x), 0, 0), vec3(0.0, 0.0, 1.0), "base"))
  }

  for k in 1..5 { rows.append(wide_bend(false, F64(18 * k))) }
  for z in 6..=18 by 2 {
    rows.append(line_from(mm(26, 0, F64(z)), vec3(-1.0, 0.0, 0.0), "wall"))
  }

  for k in reverse 1..5 { rows.append(wide_bend(true, F64(18 * k))) }
  for x in 32..=40 by 2 {
    rows.append(line_from(mm(F64(x), 0, 24), vec3(0.0, 0.0, 1.0), "flange"))
  }

  for k in 0..18 {
    at = mm(F64(4 + k / 3 * 2), -8, F64(6 + k % 3 * 2))
    rows.push(ReferenceRow { at, normal: vec3(0.0, 1.0, 0.0), region: "tab", tolerance: 50 })
  }

  rows.map(row => ReferenceRow { ..row, at: row.at.map(part => part.round()) })
}

// The scan has the drawing's own points, with a little noise, and then `more`.
fn coarse_report(drawn: [ReferenceRow], more: [ReferenceRow], placed: Motion) -> Text {
  nudges = [
    Nudge { at: (8, 4, 0), by: (0, 0, -20) },
    Nudge { at: (10, 4, 0), by: (0, 0, 30) },
    Nudge { at: (14, 4, 0), by: (0, 0, -10) },
    Nudge { at: (21.9, 2, 0.3), by: (0, 0, 45) },
    Nudge { at: (21.9, 6, 0.3), by: (0, 0, -45) },
    Nudge { at: (26, 0, 12), by: (20, 0, 0) },
    Nudge { at: (26, 2, 12), by: (-30, 0, 0) },
    Nudge { at: (26, 6, 12), by: (10, 0, 0) },
    Nudge { at: (36, 2, 24), by: (0, 0, 35) },
    Nudge { at: (38, 6, 24), by: (0, 0, -25) },
    Nudge { at: (6, -8, 8), by: (0, -20, 0) },
    Nudge { at: (8, -8, 8), by: (0, 30, 0) },
    Nudge { at: (12, -8, 8), by: (0, -10, 0) },
  ]

  report_on(drawn, copy drawn + copy more, nudges, placed)
}

fn between_lines() -> List<ReferenceRow> {
  [26.5, 44.5, 62.5].flat_map(degrees => wide_bend(false, degrees) + wide_bend(true, degrees))
}

test "perfect points between a bend's lines pass" {
  set_time_limit(480s)
  expect coarse_report(coarse_bracket(), between_lines(), quarter_turn()) == """
    Part: pass
    The scan was turned by 90.00° and shifted to fit the mounting surfaces.

    Lengths are in µm. High is outside the drawing's surface, and low is inside it.
    Region        Verdict  Points  Tolerance  Lowest  At                    Highest  At
    base (mount)  pass         55      ±50.0   -20.0  (8000, 4000, -20)       +30.0  (10000, 4000, 30)
    bends         pass         70      ±50.0   -42.8  (21854, 6000, 249)      +42.8  (21854, 2000, 339)
    wall (mount)  pass         35      ±50.0   -20.0  (26020, 0, 12000)       +30.0  (25970, 2000, 12000)
    flange        pass         25      ±50.0   -25.0  (38000, 6000, 23975)    +35.0  (36000, 2000, 24035)
    tab (mount)   pass         18      ±50.0   -20.0  (6000, -8020, 8000)     +30.0  (8000, -7970, 8000)

    """
}

test "perfect points at the end of a bend pass as the flange's" {
  set_time_limit(480s)
  drawn = coarse_bracket().map(row => {
    ReferenceRow { ..row, tolerance: if row.region == "bends" { 300 } else { 50 } }
  })

  half_turn = placement(vec3(0.0, 0.0, 180.0), mm(5, -3, 2))
  expect coarse_report(drawn, wide_bend(true, 8.5), half_turn) == """
    Part: pass
    The scan was turned by 180.00° and shifted to fit the mounting surfaces.

    Lengths are in µm. High is outside the drawing's surface, and low is inside it.
    Region        Verdict  Points  Tolerance  Lowest  At                    Highest  At
    base (mount)  pass         55      ±50.0   -20.0  (8000, 4000, -20)       +30.0  (10000, 4000, 30)
    bends         pass         40     ±300.0   -42.8  (21854, 6000, 249)      +42.8  (21854, 2000, 339)
    wall (mount)  pass         35      ±50.0   -20.0  (26020, 0, 12000)       +30.0  (25970, 2000, 12000)
    flange        pass         30      ±50.0   -25.0  (38000, 6000, 23975)    +35.0  (36000, 2000, 24035)
    tab (mount)   pass         18      ±50.0   -20.0  (6000, -8020, 8000)     +30.0  (8000, -7970, 8000)

    """
}

test "a dent between a bend's lines fails, and has its own depth" {
  set_time_limit(480s)
  var dent = wide_bend(false, 44.5)[2]
  dent.at -= dent.normal * 110.0
  text = coarse_report(coarse_bracket(), [dent], quarter_turn())
  expect text.starts_with("Part: FAIL") and text.contains("bends   low        1       0  -109.9")
}

test "a stray is measured, fails its region and is listed" {
  set_time_limit(480s)
  stray = line_from(mm(38, 0, 36), vec3(0.0, 0.0, 1.0), "flange")[2]
  expect coarse_report(coarse_bracket(), between_lines() + [stray], quarter_turn()) == """
    Part: FAIL
    The scan was turned by 90.00° and shifted to fit the mounting surfaces.

    Lengths are in µm. High is outside the drawing's surface, and low is inside it.
    Region        Verdict  Points  Tolerance  Lowest  At                     Highest  At
    base (mount)  pass         55      ±50.0   -20.0  (8000, 4000, -20)        +30.0  (10000, 4000, 30)
    bends         pass         70      ±50.0   -42.8  (21854, 6000, 249)       +42.8  (21854, 2000, 339)
    wall (mount)  pass         35      ±50.0   -20.0  (26020, 0, 12000)        +30.0  (25970, 2000, 12000)
    flange        FAIL         26      ±50.0   -25.0  (38000, 6000, 23975)  +12000.0  (38000, 4000, 36000)
    tab (mount)   pass         18      ±50.0   -20.0  (6000, -8020, 8000)      +30.0  (8000, -7970, 8000)

    Areas out of tolerance:
    Region  Area  Points  Across      Peak  At
    flange  high       1       0  +12000.0  (38000, 4000, 36000)

    """
}
