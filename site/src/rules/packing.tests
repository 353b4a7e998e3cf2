const room = Area { width: 100, height: 100 }

// `starts` has the positions of the boxes that begin a plate.
fn places(sizes: [(Size, Size)], starts: [Int] = []) -> List<(Int, Int, Int)> {
  begins_plate = List.filled_by(sizes.size, index => starts.has(index))
  pack(sizes.map(((width, height)) => Area { width, height }), begins_plate, room)
    .map(slot => (slot.sheet_index, slot.left, slot.top))
}

expect places([]) == []

test "a row is evenly spaced, and the next begins below its tallest box" {
  expect places([(30, 20), (40, 50), (40, 10)]) == [(0, 10, 0), (0, 50, 0), (0, 30, 50)]
}

test "a plate is filled exactly before another is begun" {
  expect places([(50, 60), (50, 60), (100, 40), (2, 1)])
    == [(0, 0, 0), (0, 50, 0), (0, 0, 60), (1, 49, 0)]
}

test "a box that begins a plate cuts its row short, and what's left of the row is spaced afresh" {
  expect places([(30, 20), (40, 50), (40, 10)], starts: [1]) == [(0, 35, 0), (1, 6, 0), (1, 53, 0)]
}

test "a row that loses its tall box to a new plate may fit on the plate before" {
  sizes: List<(Size, Size)> = [(100, 60), (50, 40), (50, 41)]
  expect places(sizes) == [(0, 0, 0), (1, 0, 0), (1, 50, 0)]
  expect places(sizes, starts: [2]) == [(0, 0, 0), (0, 25, 60), (1, 25, 0)]
}

data Piece { width: u8, height: u8, begins_plate: Bool }

fn packed(pieces: [Piece]) -> List<Slot> {
  pack(
    pieces.map(piece => Area { width: piece.width, height: piece.height }),
    pieces.map(piece => piece.begins_plate),
    Area { width: 255, height: 255 },
  )
}

test "each phase is packed as if it were in a file of its own" (pieces: List<Piece>) {
  var phases = List<List<Piece>>()
  for piece in pieces {
    if piece.begins_plate or phases.is_empty() { phases.push([]) }
    phases[phases.size - 1].push(Piece { ..piece, begins_plate: false })
  }

  var expected = List<Slot>()
  for phase in phases {
    sheets_before = expected.last().map(slot => slot.sheet_index + 1) else 0
    expected.append(packed(phase)
      .map(slot => Slot { ..slot, sheet_index: sheets_before + slot.sheet_index }))
  }

  expect packed(pieces) == expected
}

test "beginning a plate at a box that was first anyway moves nothing" (pieces: List<Piece>) {
  slots = packed(pieces)
  for index, slot in slots {
    if index > 0 and slots[index - 1].sheet_index == slot.sheet_index { continue }
    var changed = copy pieces
    changed[index].begins_plate = true
    expect packed(changed) == slots
  }
}

test "no plate is left empty" (pieces: List<Piece>) {
  slots = packed(pieces)
  for index, slot in slots {
    expect slot.sheet_index <= (if index == 0 { 0 } else { slots[index - 1].sheet_index + 1 })
  }
}
