// Reads an ordinary file a piece at a time on every core, and never holds all its text. It gives up
// on anything else, such as a pipe, a quoted cell or a mistake. The plain reader then starts again,
// and has the last word.
part of input

const quick_piece_size = 1 << 18

// A piece is the rows that start in it, so it reads this much more to find the end of the last.
const overlap = 4096

// Numbers are read 8 bytes at a time, backward from their ends.
const lead = 8

type NotOrdinary {}

pub fn read_scan_quickly(path: Path, size: Size = quick_piece_size) -> Points? {
  read_pieces(
    path,
    size,
    scan_columns,
    Points.new(),
    scan_piece,
    (edit whole, take piece, parts) => whole.append(piece, parts),
  ) catch _ {
    none
  }
}

pub fn read_drawing_quickly(path: Path, size: Size = quick_piece_size) -> Reference? {
  read_pieces(
    path,
    size,
    drawing_columns,
    Reference {},
    drawing_piece,
    (edit whole, take piece, parts) => whole.append(piece, parts),
  ) catch _ {
    none
  }
}

fn read_pieces<T: Owned + Copy>(
  path: Path,
  size: Size,
  names: [Text],
  take empty: T,
  parse: pure fn(Lines) -> T fails NotOrdinary | BadRow,
  append: pure fn(edit T, take T, Size),
) -> T {
  // Opening a pipe would take its text from the plain reader.
  if io.stat(path)?.kind != :file { fail NotOrdinary {} }
  file = io.open(path)
  file.fail_if_changed(() => {
    (header, body) = read_first_line(file, names)
    starts = List.filled_by(max(file.size() - body, 0).ceil_div(size), k => body + k * size)
    cores.fold(
      starts,
      :in_order,
      empty,
      start => {
        var bytes = List.filled(lead + size + overlap + 66, u8(0))
        (first, end) = read_piece(file, start, size, edit bytes)
        parse(Lines { bytes, first, end, header })
      },
      (edit whole, take piece) => append(edit whole, piece, starts.size + starts.size / 4),
    )
  })
}

// Returns the header, and where the next line starts.
fn read_first_line(file: io.File, names: [Text]) -> (Header, Size) {
  var bytes = List.filled(overlap, u8(0))
  count = file.read_at(0, edit bytes)
  end = bytes[..count].find('\n') else fail NotOrdinary {}
  line = bytes[..end + 1].utf8() else fail NotOrdinary {}
  if line.trim_end().has('\r') or line.ends_with("\r\r\n") or file.size() < count {
    fail NotOrdinary {}
  }

  (read_header(line, names), end + 1)
}

// Returns the range of `bytes` that has the piece's rows. They all end in a line feed.
fn read_piece(file: io.File, start: Size, size: Size, edit bytes: [u8]) -> (Size, Size) {
  var count = file.read_at(start - lead, edit bytes[..lead + size + overlap])
  if count < lead + size + overlap {
    bytes[count] = '\n'
    if count > 0 and bytes[count - 1] == '\r' { fail NotOrdinary {} }
    count += 1
  }

  (first, end) =
    (line_start(bytes[..count], lead), line_start(bytes[..count], min(lead + size, count)))
  if bytes[first..end].utf8() is none { fail NotOrdinary {} }
  (first, end)
}

// The first one that's at or after `at`.
fn line_start(bytes: [u8], at: Size) -> Size {
  at + (bytes.slice(at - 1, bytes.size)?.find('\n') else fail NotOrdinary {})
}

// `bytes` has room before `first` and after `end`.
type Lines { bytes: [u8], first: Size, end: Size, header: read Header }

// Calls `visit` with the bounds of each row's cells. Cell k is after `bounds[k]`, and ends at
// `bounds[k + 1]`.
inline fn Lines.each_row<E>(self, visit: fn([Size]) fails E) {
  (bytes, width) = (@bytes, @header.width)
  var bounds = List.filled(width + 1, Size(@first - 1)), column = 0
  for at in @first..@end by 64 {
    block = bytes[at..at + 64]
    in_piece = if @end - at >= 64 { u64.max_value() } else { (u64(1) << (@end - at)) - 1 }
    feeds = masks.bitmask_x64(k => block[k] == '\n')
    returns = masks.bitmask_x64(k => block[k] == '\r')
    before_feeds = (feeds >> 1) | (u64(bytes[at + 64] == '\n') << 63)
    if (masks.bitmask_x64(k => block[k] == '"') | (returns & ~before_feeds)) & in_piece != 0 {
      fail NotOrdinary {}
    }

    var ends = (feeds | masks.bitmask_x64(k => block[k] == ',')) & in_piece
    while ends != 0 {
      end = at + masks.first_set_bit(ends)
      ends = masks.clear_first_set_bit(ends)
      column += 1
      if bytes[end] == ',' {
        if column == width { fail NotOrdinary {} }
        bounds[column] = end
        continue
      }

      bounds[column] = end - Int(bytes[end - 1] == '\r')
      if column == width {
        visit(bounds)
      } else if column > 1 or bounds[1] > bounds[0] + 1 {
        fail NotOrdinary {}  // Only a blank line may be short.
      }

      (bounds[0], column) = (end, 0)
    }
  }
}

fn Lines.cell(self, bounds: [Size], column: Size) -> Str {
  place = @header.places[column]
  @bytes[bounds[place] + 1..bounds[place + 1]].utf8() else panic("the piece was checked")
}

inline fn Lines.add_position(self, bounds: [Size], edit points: Points) {
  places = @header.places
  if @whole(bounds, places[0]) is some(x)
      and @whole(bounds, places[1]) is some(y)
      and @whole(bounds, places[2]) is some(z) {
    points.push_whole(x, y, z)
  } else {
    points.push(position(column => @cell(bounds, column)))
  }
}

inline fn Lines.whole(self, bounds: [Size], place: Size) -> Int? {
  short_whole_number(@bytes, bounds[place] + 1, bounds[place + 1])
}

// Reads up to 7 digits, which can't be out of range, and a minus sign.
inline fn short_whole_number(bytes: [u8], start: Size, end: Size) -> Int? {
  is_negative = bytes[start] == '-'
  count = end - start - Int(is_negative)
  if not (1 <= count <= 7) { return none }
  unused = 64 - 8 * count
  digits = ((bytes.load_le64(end - 8) ^ 0x3030_3030_3030_3030) >> unused) <<% unused
  if ((digits +% 0x7676_7676_7676_7676) | digits) & 0x8080_8080_8080_8080 != 0 { return none }

  // Each step joins neighbors: into twos, fours and then all eight.
  twos = ((digits *% (10 * 0x100 + 1)) >> 8) & 0x00ff_00ff_00ff_00ff
  fours = ((twos *% (100 * 0x1_0000 + 1)) >> 16) & 0x0000_ffff_0000_ffff
  size = Int((fours *% (10_000 * 0x1_0000_0000 + 1)) >> 32)
  if is_negative { -size } else { size }
}

simd fn scan_piece(lines: Lines) -> Points {
  var points = Points.new()
  lines.each_row(bounds => lines.add_position(bounds, edit points))
  points
}

// The text of an earlier row from the first of its kind's cells to the last, and that kind.
type Seen { start: u32 = 0, end: u32 = 0, kind_id: u32 = 0 }

const seen_bits = 11

simd fn drawing_piece(lines: Lines) -> Reference {
  var piece = Reference {}, seen = List.filled(1 << seen_bits, Seen {})
  kind_places = lines.header.places[3..].sorted()
  (first, last) = (kind_places[0], kind_places[4])
  lines.each_row(bounds => {
    (start, end) = (bounds[first] + 1, bounds[last + 1])
    var hash: u64 = 0
    for at in start..end by 8 {
      hash =
        (hash ^ lines.bytes.load_le64(min(at, end - 8))).rotate_left(23) *% 0x9e37_79b9_7f4a_7c15
    }

    edit known = seen[Int(hash >> (64 - seen_bits))]
    if lines.bytes[known.start..known.end] == lines.bytes[start..end] {
      lines.add_position(bounds, edit piece.points)
      piece.kind_ids.push(known.kind_id)
    } else {
      piece.add(reference_row(column => lines.cell(bounds, column)))
      known = Seen {
        start: u32(start),
        end: u32(end),
        kind_id: piece.kind_ids[piece.kind_ids.size - 1],
      }
    }
  })

  piece
}
