// Numbers names from 0, in the order in which they're first seen.
//
// They're packed into one text, which takes a third of the memory that a Map of them would.
import xxh

pub type Id = u32

const vacant = Id.max_value()

pub type Names {
  text: Text = "",
  starts: List<Size> = [0],  // Each name ends where the next starts.
  slots: List<Id>,           // A hash table, which is at most half full.
}

// It can take more than `expected` names, but then has to hash them again.
pub fn Names.new(expected: Size = 0) -> Names {
  Names { slots: List.filled(2 << u64(expected).bit_width(), vacant) }
}

pub fn Names.count(self) -> Size { @starts.size - 1 }

pub fn Names.name(self, id: Id) -> Str { @text[@starts[id]..@starts[id + 1]] }

pub fn Names.find(self, name: Str) -> Id? {
  id = @slots[@slot_for(name)]
  if id == vacant { none } else { id }
}

pub fn Names.find_or_add(edit self, name: Str) -> Id {
  if 2 * @count() >= @slots.size { @grow() }

  slot = @slot_for(name)
  if @slots[slot] == vacant {
    @slots[slot] = Id(@count())
    @text.add(name)
    @starts.push(@text.size)
  }

  @slots[slot]
}

// Returns the slot that has `name`, or else the vacant one where it belongs.
fn Names.slot_for(self, name: Str) -> Size {
  mask = @slots.size - 1
  var slot = Int(xxh.xxh64(name, 0) & u64(mask))
  while @slots[slot] != vacant and @name(@slots[slot]) != name { slot = (slot + 1) & mask }
  slot
}

fn Names.grow(edit self) {
  @slots.fill(vacant)
  @slots.grow_to(2 * @slots.size, vacant)
  for id in 0..Id(@count()) {
    slot = @slot_for(@name(id))
    @slots[slot] = id
  }
}
