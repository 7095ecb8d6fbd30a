// Counts the different combinations of engaged parts that a machine has been in.
//
// With many intermittent wheels, nearly every event makes a new one, so each is stored in about two
// bytes. The combinations are grouped in chapters, by all that only a clutch can change. A chapter
// logs which bits differ from one to the next, and has a hash table only while it's in use.

import leb128
import ./phases { Phases }
import ./solver { Direction }

// The clutches, and the phases of the wheels that they leave standing.
pub data Title { clutches: List<Bool>, standing: Phases }

// A combination's key is its phases, with these in the spare bits of the first word.
const is_used: u64 = 1 << 63
const is_backward: u64 = 1 << 62

// `log` has a number for each bit that flips, which is odd for the first of a key. `last` is the
// last key in the log, and `slots` is a table of the keys, or empty if it has been dropped.
data Chapter {
  size: Size = 0,
  log: List<u8> = [],
  last: List<u64> = [],
  slots: List<u64> = [],
  drops: Int = 0,
}

// A chapter that keeps being opened again then keeps its table, so that its log is read only a few
// times.
const max_drops = 4

pub type History {
  pub readonly size: Size = 0,
  chapters: Map<Title, Chapter> = Map(),

  // The open chapter is moved out of the map.
  open_at: Size? = none,
  open: Chapter = Chapter {},
  key: List<u64> = [],
}

pub fn History.new() -> History { History {} }

// Call this before `add`, and again after the title has changed.
pub fn History.turn_to(edit self, title: Title) {
  at = @chapters.position_or_insert(title, Chapter {})
  if @open_at == at { return }

  // A new chapter is likely to get about as many keys as the last one did.
  var likely_size: Size = 0
  if @open_at is some(closing_at) {
    if @open.drops < max_drops {
      likely_size = @open.size
      @open.drop_table()
    }

    swap(edit @open, edit @chapters.value_at(closing_at))
  }

  swap(edit @open, edit @chapters.value_at(at))
  @open_at = at
  @key.grow_to(title.standing.words.size, 0)
  if @open.slots.is_empty() {
    @open.build_table(
      width: @key.size,
      keys: if @open.size == 0 { likely_size } else { @open.size },
    )
  }
}

pub inline fn History.add(edit self, direction: Direction, phases: Phases) {
  // With a constant width, the usual case has no loops over words.
  if @key.size == 1 { @add_key(1, direction, phases) } else { @add_long_key(direction, phases) }
}

fn History.add_long_key(edit self, direction: Direction, phases: Phases) {
  @add_key(@key.size, direction, phases)
}

inline fn History.add_key(edit self, width: Size, direction: Direction, phases: Phases) {
  for at in 0..width { @key[at] = phases.words[at] }
  @key[0] |= if direction == :forward { is_used } else { is_used | is_backward }
  if not insert(edit @open.slots, @key, width) { return }

  @size += 1
  @open.append(@key, width)
  if @open.size * width * 2 > @open.slots.size { @open.build_table(width, keys: @open.size * 2) }
}

// Adds a key to a table that has room for it. Returns false if it was there already.
inline fn insert(edit slots: [u64], key: [u64], width: Size) -> ignorable Bool {
  var hash: u64 = 0
  for word in 0..width {
    hash = (hash ^ (hash >> 32) ^ key[word]) *% 0x9e37_79b9_7f4a_7c15
  }

  var at = Int(hash.mul_high(u64(slots.size / width))) * width
  while slots[at] != 0 {
    if width.all_below(word => slots[at + word] == key[word]) { return false }
    at += width
    if at == slots.size { at = 0 }
  }

  for word in 0..width { slots[at + word] = key[word] }
  true
}

inline fn Chapter.append(edit self, key: [u64], width: Size) {
  var is_first = true
  for word in 0..width {
    var flips = key[word] ^ @last[word]
    @last[word] = key[word]
    while flips != 0 {
      leb128.put(edit @log, u64((word * 64 + flips.trailing_zeros()) * 2 + Int(is_first)))
      is_first = false
      flips &= flips - 1
    }
  }

  @size += 1
}

fn Chapter.drop_table(edit self) {
  @drops += 1
  @slots = []
  @last = []
  @log = copy @log[..]
}

// Makes a table that this many keys would fill a quarter of, and reads the log into it.
fn Chapter.build_table(edit self, width: Size, keys: Size) {
  @slots = List.filled(max(keys * 4, 16) * width, u64(0))
  @last = List.filled(width, u64(0))
  var at = 0
  while leb128.read(@log, edit at) is some(number) {
    @last[Int(number / 128)] ^= u64(1) << Int(number / 2 % 64)
    if at == @log.size or @log[at] % 2 == 1 { insert(edit @slots, @last, width) }
  }
}
