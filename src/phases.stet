// The phase of every intermittent wheel, packed so that a whole combination is a word or two.

import ./arc { Phase }

// That leaves the top two bits of each word clear.
const wheels_per_word = 31

// Each phase is two bits of a Gray code, so that a step to the next one changes a single bit.
pub type Phases { pub readonly words: List<u64> }

pub Phases is Equal

// Starts with every wheel at the start of its teeth. There's always at least one word.
pub fn Phases.new(wheel_count: Size) -> Phases {
  Phases { words: List.filled(max(wheel_count.ceil_div(wheels_per_word), 1), u64(0)) }
}

pub inline fn Phases.code(self, wheel: Size) -> u32 {
  u32((@words[wheel / wheels_per_word] >> (wheel % wheels_per_word * 2)) & 3)
}

pub spec fn Phases.at(self, wheel: Size) -> Phase {
  opaque

  word = @words.get(wheel / wheels_per_word) else 0
  match (word >> (wheel % wheels_per_word * 2)) & 3 {
    0 => :at_start
    1 => :meshed
    3 => :at_end
    else => :clear
  }
}

pub inline fn Phases.get(self, wheel: Size) -> Phase {
  claim result == @at(wheel)

  code = @code(wheel)
  Phase.all[code ^ (code >> 1)]
}

pub inline fn Phases.set(edit self, wheel: Size, phase: Phase) {
  code = u64(Int(phase) ^ (Int(phase) >> 1))
  shift = wheel % wheels_per_word * 2
  edit word = @words[wheel / wheels_per_word]
  word = (word & ~(u64(3) << shift)) | (code << shift)
}
