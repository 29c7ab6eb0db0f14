// Reads the scan and the drawing from CSV.
//
// Columns are found by name. The names include the unit, because two files in millimeters would
// otherwise fit any tolerance.
part quick_input

import cores
import csv
import io
import masks
import parallel
import unicode
import vectors { vec3 }
import csv/split
import ./reference { Reference, ReferenceRow }
import ./points { Points }
import ./units { Length, Tolerance, Vector, max_coordinate }

pub data BadLine { line: Int, problem: Text }
type BadRow { problem: Text }

const scan_columns: List<Text> = ["x_um", "y_um", "z_um"]
const drawing_columns: List<Text> = scan_columns + ["nx", "ny", "nz", "region", "tolerance_um"]

// Each core reads about this many bytes at a time.
const piece_size = 1 << 18

pub fn read_scan(text: Str) -> List<Vector> {
  read_rows(text, scan_columns, List<Vector>(), (edit points, row) => {
    points.push(position(column => row.cell(column)))
  }).flatten()
}

pub fn read_drawing(text: Str) -> Reference {
  pieces = read_rows(text, drawing_columns, Reference {}, (edit piece, row) => {
    piece.add(reference_row(column => row.cell(column)))
  })

  var whole = Reference {}
  for piece in pieces { whole.append(piece, pieces.size) }
  whole
}

// A row's cells. Columns are numbered as in `drawing_columns`, and `places` finds them in the file.
type Row { cells: [Text], places: [Size] }

fn Row.cell(self, column: Size) -> Str { @cells[@places[column]] }

fn number(cell: Str, column: Size) -> F64 {
  cell.trim().to_float() else fail BadRow { problem: "{drawing_columns[column]} isn't a number" }
}

fn coordinate(cell: Str, column: Size) -> F64 {
  value = number(cell, column)
  if value.abs() > F64(max_coordinate) {
    fail BadRow { problem: "{drawing_columns[column]} is over {max_coordinate} µm from 0" }
  }

  value
}

fn position(cell: fn(Size) -> Str) -> Vector {
  vec3(coordinate(cell(0), 0), coordinate(cell(1), 1), coordinate(cell(2), 2))
}

fn reference_row(cell: fn(Size) -> Str) -> ReferenceRow {
  at = position(cell)
  normal = vec3(number(cell(3), 3), number(cell(4), 4), number(cell(5), 5)).normalize()
    else fail BadRow { problem: "nx, ny and nz give no direction" }
  ReferenceRow { at, normal, region: region(cell(6)), tolerance: tolerance(cell(7)) }
}

fn region(cell: Str) -> Text {
  name = unicode.trim(cell)
  if name.is_empty() { fail BadRow { problem: "the region has no name" } }
  name
}

fn tolerance(cell: Str) -> Tolerance {
  if Length.read(cell.trim()) is some(length) and Tolerance.of(length) is some(positive) {
    return positive
  }

  fail BadRow { problem: "tolerance_um must be a number above 0, with at most one decimal place" }
}

type Header { line: Int, width: Size, places: List<Size> }

fn read_header(text: Str, names: [Text]) -> Header {
  var reader = csv.reader(text, ',')
  _ = next_row(edit reader, 0)
  found = reader.row.map(cell => cell.trim().lower_ascii())
  places: List<Size> = names.map(name => {
    if found.count(cell => cell == name) != 1 {
      problem = "the header needs one column named {name} (of {names.join(",")})"
      fail BadLine { line: reader.line, problem }
    }

    found.find(name) else panic("it was just counted")
  })

  Header { line: reader.line, width: found.size, places }
}

fn next_row(edit reader: csv.Reader, lines_before: Int) -> Bool {
  reader.next() catch e {
    fail BadLine { line: lines_before + e.line, problem: "{e.kind.message()}" }
  }
}

// Some whole rows of a file.
type Piece { text: Str, lines_before: Int }

fn split_into_pieces(text: Str) -> List<Piece> {
  var pieces = List<Piece>(), start = 0, lines_before = 0
  for end in split.split_offsets(text.bytes, piece_size) + [text.size] {
    piece = text.slice(start, end) else panic("a row ends between characters")
    pieces.push(Piece { text: piece, lines_before })
    lines_before += piece.count("\n")
    start = end
  }

  pieces
}

// Returns what each piece of the file added to `empty`.
fn read_rows<T: Owned + Copy>(
  text: Str,
  names: [Text],
  empty: T,
  add: pure fn(edit T, Row) fails BadRow,
) -> List<T> {
  header = read_header(text, names)
  parallel.map(split_into_pieces(text), piece => {
    var reader = csv.reader(piece.text, ','), rows = copy empty
    while next_row(edit reader, piece.lines_before) {
      line = piece.lines_before + reader.line
      if line == header.line { continue }
      if reader.row.size != header.width {
        problem =
          "it has {reader.row.size.with_noun("cell", "cells")}, and the header has {header.width}"
        fail BadLine { line, problem }
      }

      row = Row { cells: reader.row, places: header.places }
      add(edit rows, row) catch e { fail BadLine { line, problem: e.problem } }
    }

    rows
  })
}
