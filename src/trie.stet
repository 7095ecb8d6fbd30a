// Gives a number to each sequence of numbers that it's shown, one item at a time.
//
// A lookup builds no key, and takes a multiplication and a probe for each item.

// A slot whose `child` is the root is empty.
data Slot { edge: u64 = 0, child: u32 = 0 }

pub const root: u32 = 0

// The nodes are numbered in the order that they were made, and there are `size` of them.
pub type Trie { slots: List<Slot> = List.filled(16, Slot {}), pub readonly size: Size = 1 }

pub fn Trie.new() -> Trie { Trie {} }

// Returns the node for a node's sequence with one more item, and adds it if it's new.
pub inline fn Trie.step(edit self, node: u32, item: u32) -> u32 {
  edge = (u64(node) << 32) | item
  at = find(@slots, edge)
  if @slots[at].child != root { return @slots[at].child }

  @add(at, edge)
}

// Returns the slot that has an edge, or the empty one where it belongs.
inline fn find(slots: [Slot], edge: u64) -> Int {
  var at = Int((edge *% 0x9e37_79b9_7f4a_7c15).mul_high(u64(slots.size)))
  while slots[at].edge != edge and slots[at].child != root {
    at = if at + 1 == slots.size { 0 } else { at + 1 }
  }

  at
}

fn Trie.add(edit self, at: Int, edge: u64) -> u32 {
  child = u32(@size)
  @slots[at] = Slot { edge, child }
  @size += 1
  if @size * 3 > @slots.size {
    for slot in replace(edit @slots, List.filled(@slots.size * 2, Slot {})) {
      if slot.child != root { @slots[find(@slots, slot.edge)] = slot }
    }
  }

  child
}
