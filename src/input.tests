import random
import system { FakeDisk }
import ./shapes { rows_in }

with Fs, Disk, FileInfo, FileControl = FakeDisk.new()

const scan_header = "x_um,y_um,z_um\n"
const drawing_header = "x_um,y_um,z_um,nx,ny,nz,region,tolerance_um\n"

fn scan_problem(text: Str) -> Text {
  _ = read_scan(text) catch e { return "{e.line}: {e.problem}" }
  "none"
}

fn drawing_problem(row: Str) -> Text {
  _ = read_drawing(drawing_header + row) catch e { return "{e.line}: {e.problem}" }
  "none"
}

test "a scan is read as a spreadsheet saves it" {
  text = "\u{feff}id, Z_um,y_um,x_um\r\n\"a,b\",3, -2.5 ,1e3\r\n\r\nc,25000000,0,-25000000"
  expect read_scan(text) == [vec3(1000.0, -2.5, 3.0), vec3(-25e6, 0.0, 25e6)]
  expect read_scan(scan_header).is_empty()
}

test "a drawing's directions are scaled to a length of 1" {
  expect rows_in(read_drawing(drawing_header + "1,2,3,0,-4,0,取付面,12.5\n")) == [
    ReferenceRow {
      at: vec3(1.0, 2.0, 3.0),
      normal: vec3(0.0, -1.0, 0.0),
      region: "取付面",
      tolerance: 12.5,
    },
  ]
}

test "any kind of space around a region's name is left out" {
  space = each(" ", "\t", "\u{a0}", "\u{3000}")
  rows = rows_in(read_drawing(drawing_header + "0,0,0,0,0,1,{space}取付面{space},50\n"))
  expect rows[0].region == "取付面"
  expect drawing_problem("0,0,0,0,0,1,{space},50") == "2: the region has no name"
}

test scan_problem {
  ""                            => "1: the header needs one column named x_um (of x_um,y_um,z_um)"
  "x,y,z\n1,2,3"                => "1: the header needs one column named x_um (of x_um,y_um,z_um)"
  "x_um,y_um,z_um,y_um"         => "1: the header needs one column named y_um (of x_um,y_um,z_um)"
  scan_header + "1,2,3\n1,2"    => "3: it has 2 cells, and the header has 3"
  scan_header + "1,5,2,3"       => "2: it has 4 cells, and the header has 3"
  scan_header + "1,nan,3"       => "2: y_um isn't a number"
  scan_header + "1,2,"          => "2: z_um isn't a number"
  scan_header + "-25000001,2,3" => "2: x_um is over 25000000 µm from 0"
  scan_header + "1,\"2,3"       => "2: a quote isn't closed"
}

test drawing_problem {
  "0,0,0,0,0,0,base,50" => "2: nx, ny and nz give no direction"
  "0,0,0,0,0,1, ,50"    => "2: the region has no name"
}

test "a tolerance is positive, and is never rounded" {
  expect drawing_problem("0,0,0,0,0,1,base,{each("0", "-5", "0.25", "", "wide")}")
    == "2: tolerance_um must be a number above 0, with at most one decimal place"
}

test "a file of several pieces keeps its order and its line numbers" {
  var text = "\n" + scan_header
  padding = " ".repeat(200)
  for i in 0..4000 { text.add("{i},0,{padding}0\n") }
  expect text.size > 3 * piece_size
  expect read_scan(text) == List.filled_by(4000, i => vec3(F64(i), 0.0, 0.0))
  expect scan_problem(text + "1,2,x\n") == "4003: z_um isn't a number"
}

const ordinary_numbers: List<Text> = [
  "0", "-0", "7", "-12", "0040", "9999999", "-1234567", "12345678", "-25000000", "16777217", "0.1",
  "-2.5", "1e3", "+4", " 5 ",
]

const mistakes: List<Text> = [
  "",
  "-",
  "--1",
  "1-",
  "1:",
  "/1",
  "25000001",
  "1,2",
  "\"3\"",
  "\"a\nb\"",
  "1\r",
  "\r1",
  "\n",
  "\u{feff}1",
  "\u{0}",
  "é",
]

// The columns are in any order, and there may be a spare one.
fn any_file(names: [Text], has_mistakes: Bool, edit rng: random.Rng) -> Text {
  var columns = names + if rng.chance(0.5) { ["note"].map(name => copy name) } else { [] }
  if rng.chance(0.5) { rng.shuffle(edit columns) }
  (ending, variety) =
    (if rng.chance(0.5) { "\n" } else { "\r\n" }, 1 + rng.below(ordinary_numbers.size))
  var text = "{if rng.chance(0.2) { "\u{feff}" } else { "" }}{columns.join(",")}{ending}"
  for _ in 0..rng.below(30) {
    cells: List<Text> = columns.map(name => {
      if has_mistakes and rng.chance(0.02) { return mistakes[rng.below(mistakes.size)] }
      match name {
        "region" | "note" => ["base", "取付面", " base"][rng.below(3)]
        "tolerance_um" => ["50", "12.5"][rng.below(2)]
        "nx" | "ny" => ["0", "-0.5"][rng.below(2)]
        "nz" => "1"
        else => ordinary_numbers[rng.below(variety)]
      }
    })

    text.add(cells.join(",") + ending.repeat(1 + Int(rng.chance(0.1))))
  }

  if text.count("\n") > 1 and rng.chance(0.3) { text.trim_suffix(ending) } else { text }
}

test "the quick reader reads an ordinary scan, and any that it reads is the plain one's" (
  seed: u32,
  size: u8,
  has_mistakes: Bool,
) {
  var rng = random.new(seed)
  text = any_file(scan_columns, has_mistakes, edit rng)
  io.save("scan.csv", text)
  if read_scan_quickly("scan.csv", Int(size) + 1) is some(quick) {
    expect quick.list() == read_scan(text)
  } else {
    expect has_mistakes
  }
}

test "the quick reader reads an ordinary drawing, and any that it reads is the plain one's" (
  seed: u32,
  size: u8,
  has_mistakes: Bool,
) {
  var rng = random.new(seed)
  text = any_file(drawing_columns, has_mistakes, edit rng)
  io.save("drawing.csv", text)
  if read_drawing_quickly("drawing.csv", Int(size) + 1) is some(quick) {
    expect rows_in(quick) == rows_in(read_drawing(text))
  } else {
    expect has_mistakes
  }
}

test "a very long row, or a spare cell that isn't UTF-8, is left to the plain reader" {
  cell = each(copy " ".repeat(2 * overlap).bytes, [0xff])
  io.save("scan.csv", concat(["x_um,y_um,z_um,note\n1,2,3,", cell, "\n4,5,6,\n"]))
  expect read_scan_quickly("scan.csv", 100) is none
}
