// Sets boxes out on plates as words are set on pages, so that their numbers read in order.

pub data Area { width: Size, height: Size }

pub fn Area.fits_in(self, room: Area) -> Bool { @width <= room.width and @height <= room.height }

// Sheets count from 0, whatever plate numbers they're printed with. Lengths are from the top left
// corner of the room on a sheet.
pub data Slot { sheet_index: Int, left: Int, top: Int, size: Area }

pub fn Slot.right(self) -> Int { @left + @size.width }
pub fn Slot.bottom(self) -> Int { @top + @size.height }

// The first is on an earlier plate, or wholly above the second, or beside it on its left.
pub spec fn comes_before(first: Slot, second: Slot) -> Bool {
  first.sheet_index < second.sheet_index
    or (first.sheet_index == second.sheet_index and first.bottom() <= second.top)
    or (first.sheet_index == second.sheet_index
      and first.top == second.top
      and first.right() <= second.left)
}

pub spec fn is_inside(slot: Slot, room: Area) -> Bool {
  slot.sheet_index >= 0
    and slot.left >= 0
    and slot.top >= 0
    and slot.right() <= room.width
    and slot.bottom() <= room.height
}

// `begins_plate` says of each box whether it has to go first on a plate.
pub fn pack(boxes: [Area], begins_plate: [Bool], room: Area) -> List<Slot> {
  require boxes.all(box => box.fits_in(room)) and begins_plate.size == boxes.size
  claim result.size == boxes.size
  claim every index, slot in result { slot.size == boxes[index] and is_inside(slot, room) }
  claim every later in 0..result.size {
    every earlier in 0..later { comes_before(result[earlier], result[later]) }
  }

  // No plate is left empty.
  claim if result.first() is some(first) { first.sheet_index == 0 }
  claim every index in 1..result.size {
    result[index].sheet_index <= result[index - 1].sheet_index + 1
  }

  // A box that has to begin a plate does.
  claim every index in 1..result.size {
    if begins_plate[index] { result[index - 1].sheet_index < result[index].sheet_index }
  }

  var slots = List<Slot>(), sheet_index = 0, top = 0
  while slots.size < boxes.size {
    invariant every slot in slots {
      slot.sheet_index < sheet_index or (slot.sheet_index == sheet_index and slot.bottom() <= top)
    }

    invariant if slots.last() is some(last) {
      last.sheet_index == sheet_index
    } else {
      sheet_index == 0 and top == 0
    }

    (rest, begins) = (boxes[slots.size..], begins_plate[slots.size..])
    row = rest[..row_length(rest, begins, room.width)]
    height = row.map(box => box.height).max() else panic("a row has a box")
    if top + height > room.height or (begins[0] and not slots.is_empty()) {
      (sheet_index, top) = (sheet_index + 1, 0)
    }

    slots.append(spread(row, room.width, sheet_index, top))
    top += height
  }

  slots
}

// How many of the boxes fit side by side, before the next that begins a plate.
fn row_length(boxes: [Area], begins_plate: [Bool], width: Size) -> Size {
  claim result <= boxes.size and boxes[..result].sum(box => box.width) <= width
  claim every index in 1..result { not begins_plate[index] }

  var used = 0
  for index, box in boxes {
    if used + box.width > width or (index > 0 and begins_plate[index]) { return index }
    used += box.width
  }

  boxes.size
}

// The boxes hang from one line, so that rims are level, and share out the spare width.
fn spread(row: [Area], width: Size, sheet_index: Int, top: Int) -> List<Slot> {
  proved require row.sum(box => box.width) <= width
  claim result.size == row.size
  claim every index, slot in result {
    slot == Slot { sheet_index, top, left: slot.left, size: row[index] }
      and slot.left >= 0
      and slot.right() <= width
  }

  claim every later in 0..result.size {
    every earlier in 0..later { result[earlier].right() <= result[later].left }
  }

  var slots = List<Slot>(), edge = 0, spare = width - row.sum(box => box.width)
  for index, size in row {
    invariant edge >= 0
      and spare >= 0
      and edge + spare + row[index..].sum(box => box.width) == width
    invariant every slot in slots { slot.right() <= edge }

    gap = spare / (row.size - index + 1)
    slots.push(Slot { sheet_index, left: edge + gap, top, size })
    edge += gap + size.width
    spare -= gap
  }

  slots
}
