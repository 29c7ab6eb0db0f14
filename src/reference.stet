// A drawing's rows, kept small. Most rows differ from many others only in where they are, so the
// rest is stored once, as their *kind*.
import ./points { Points }
import ./units { Tolerance, Vector }

// One row of the drawing. `normal` has a length of 1, and points out of the metal.
pub data ReferenceRow { at: Vector, normal: Vector, region: Text, tolerance: Tolerance }

pub data Label { region: Text, tolerance: Tolerance }
pub data RowKind { normal: Vector, label: u32 }

// Points are in the file's order, and so are labels, which are all different.
pub data Reference {
  points: Points = Points.new(),
  kind_ids: List<u32> = [],
  kinds: RowKinds = RowKinds {},
}

const recent_bits = 12

// A kind may be listed more than once. On a curved part nearly all are different, and a Map of
// them would cost more than it saves, so this only remembers one kind for each short hash.
pub type RowKinds {
  pub readonly all: List<RowKind> = [],
  pub readonly labels: List<Label> = [],
  label_ids: Map<Label, u32> = Map(),
  recent: List<u32> = List.filled(1 << recent_bits, 0),
}

pub fn RowKinds.label_id(edit self, label: Label) -> u32 {
  id = @label_ids.get_or_insert(label, u32(@labels.size))
  if id == @labels.size { @labels.push(label) }
  id
}

pub fn RowKinds.kind_id(edit self, kind: RowKind) -> u32 {
  var hash = u64(kind.label)
  for part in kind.key() {
    hash = (hash ^ part).rotate_left(23) *% 0x9e37_79b9_7f4a_7c15
  }

  edit id = @recent[Int(hash >> (64 - recent_bits))]
  if not (@all.get(id) is some(known) and known.label == kind.label and known.key() == kind.key()) {
    id = u32(@all.size)
    @all.push(kind)
  }

  id
}

// Unlike the floats, these tell 0 from -0.
fn RowKind.key(self) -> [u64; 3] { [@normal.x.bits(), @normal.y.bits(), @normal.z.bits()] }

pub fn Reference.add(edit self, row: ReferenceRow) {
  label = @kinds.label_id(Label { region: row.region, tolerance: row.tolerance })
  @points.push(row.at)
  @kind_ids.push(@kinds.kind_id(RowKind { normal: row.normal, label }))
}

// `parts` is about how many as large as this will be added in all.
pub fn Reference.append(edit self, more: Reference, parts: Size = 1) {
  if @kind_ids.is_empty() { @kind_ids.reserve(more.kind_ids.size * parts) }
  labels = more.kinds.labels.map(label => @kinds.label_id(label))
  ids = more.kinds.all.map(kind => @kinds.kind_id(RowKind { ..kind, label: labels[kind.label] }))
  @points.append(more.points, parts)
  for id in more.kind_ids { @kind_ids.push(ids[id]) }
}
