// Reads the scan and the drawing from CSV.
//
// Columns are found by name. The names include the unit, because two files in millimeters would
// otherwise fit any tolerance.
import csv
import parallel
import vectors { vec3 }
import csv/split
import ./reference { Reference, ReferenceRow }
import ./units { Length, Tolerance, Vector, max_coordinate }

pub data BadLine { line: Int, problem: Text }
type BadRow { problem: Text }

const scan_columns: List<Text> = ["x_um", "y_um", "z_um"]
const drawing_columns: List<Text> = scan_columns + ["nx", "ny", "nz", "region", "tolerance_um"]

// Each core reads about this many bytes at a time.
const piece_size = 1 << 18

pub fn read_scan(text: Str) -> List<Vector> {
  read_rows(text, scan_columns, List<Vector>(), (edit points, row) => points.push(row.position()))
    .flatten()
}

pub fn read_drawing(text: Str) -> Reference {
  pieces = read_rows(
    text,
    drawing_columns,
    Reference {},
    (edit piece, row) => piece.add(ReferenceRow {
      at: row.position(),
      normal: row.normal(),
      region: row.region(),
      tolerance: row.tolerance(),
    }),
  )

  var whole = Reference {}
  for piece in take pieces { whole.append(piece) }
  whole
}

// A row's cells. Its methods number the columns as `names` does, and `places` finds them in the
// file.
type Row { cells: [Text], names: [Text], places: [Size] }

fn Row.cell(self, column: Size) -> Str { @cells[@places[column]].trim() }

fn Row.number(self, column: Size) -> F64 {
  @cell(column).to_float() else fail BadRow { problem: "{@names[column]} isn't a number" }
}

fn Row.coordinate(self, column: Size) -> F64 {
  value = @number(column)
  if value.abs() > F64(max_coordinate) {
    fail BadRow { problem: "{@names[column]} is over {max_coordinate} µm from 0" }
  }

  value
}

fn Row.position(self) -> Vector { vec3(@coordinate(0), @coordinate(1), @coordinate(2)) }

fn Row.normal(self) -> Vector {
  vec3(@number(3), @number(4), @number(5)).normalize()
    else fail BadRow { problem: "nx, ny and nz give no direction" }
}

fn Row.region(self) -> Text {
  name = @cell(6)
  if name.is_empty() { fail BadRow { problem: "the region has no name" } }
  name
}

fn Row.tolerance(self) -> Tolerance {
  if Length.read(@cell(7)) is some(length) and Tolerance.of(length) is some(tolerance) {
    return tolerance
  }

  fail BadRow { problem: "tolerance_um must be a number above 0, with at most one decimal place" }
}

type Header { line: Int, width: Size, places: List<Size> }

fn read_header(text: Str, names: [Text]) -> Header {
  var reader = csv.reader(text, ',')
  _ = next_row(edit reader, 0)
  found = reader.row.map(cell => cell.trim().lower_ascii())
  places: List<Size> = names.map(name => {
    if found.count(cell => cell == name) != 1 {
      problem = "the header needs one column named {name} (of {names.join(",")})"
      fail BadLine { line: reader.line, problem }
    }

    found.find(name) else panic("it was just counted")
  })

  Header { line: reader.line, width: found.size, places }
}

fn next_row(edit reader: csv.Reader, lines_before: Int) -> Bool {
  reader.next() catch e {
    fail BadLine { line: lines_before + e.line, problem: "{e.kind.message()}" }
  }
}

// Some whole rows of a file.
type Piece { text: Str, lines_before: Int }

fn split_into_pieces(text: Str) -> List<Piece> {
  var pieces = List<Piece>(), start = 0, lines_before = 0
  for end in split.split_offsets(text.bytes, piece_size) + [text.size] {
    piece = text.slice(start, end) else panic("a row ends between characters")
    pieces.push(Piece { text: piece, lines_before })
    lines_before += piece.count("\n")
    start = end
  }

  pieces
}

// Returns what each piece of the file added to `empty`.
fn read_rows<T: Owned + Copy>(
  text: Str,
  names: [Text],
  empty: T,
  add: pure fn(edit T, Row) fails BadRow,
) -> List<T> {
  header = read_header(text, names)
  parallel.map(split_into_pieces(text), piece => {
    var reader = csv.reader(piece.text, ','), rows = copy empty
    while next_row(edit reader, piece.lines_before) {
      line = piece.lines_before + reader.line
      if line == header.line { continue }
      if reader.row.size != header.width {
        problem =
          "it has {reader.row.size.with_noun("cell", "cells")}, and the header has {header.width}"
        fail BadLine { line, problem }
      }

      row = Row { cells: reader.row, names, places: header.places }
      add(edit rows, row) catch e { fail BadLine { line, problem: e.problem } }
    }

    rows
  })
}
