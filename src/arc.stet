// The toothed part of an intermittent wheel's driver, and where the driver stands against it.

import ./fraction { Fraction }

pub type Phase = at_start | meshed | at_end | clear

// The teeth are in mesh from the angle `start` to `start + span`, in every turn of the driver. The
// span is more than nothing and less than a turn.
pub data Arc { start: Fraction, span: Fraction }

// One end of the teeth. The driver is in the phase `on_the_way` until it gets to `angle`.
pub data Edge { angle: Fraction, on_the_way: Phase, on_arrival: Phase }

pub fn Arc.phase_at(self, angle: Fraction) -> Phase {
  past_start = angle.sub(@start).fractional_part()
  if past_start.sign() == 0 { return :at_start }
  match past_start.compare(@span) {
    -1 => :meshed
    0 => :at_end
    else => :clear
  }
}

// Returns the first edge that a driver comes to, not counting one that it's on.
pub fn Arc.next_edge(self, angle: Fraction, is_forward: Bool) -> Edge {
  // These are the edges of the last teeth to have started.
  start = @start.add(angle.sub(@start).floor())
  end = start.add(@span)
  if is_forward {
    if angle.compare(end) < 0 {
      return Edge { angle: end, on_the_way: :meshed, on_arrival: :at_end }
    }

    return Edge { angle: start.add(fraction.one), on_the_way: :clear, on_arrival: :at_start }
  }

  if angle == start {
    Edge { angle: end.sub(fraction.one), on_the_way: :clear, on_arrival: :at_end }
  } else if angle.compare(end) <= 0 {
    Edge { angle: start, on_the_way: :meshed, on_arrival: :at_start }
  } else {
    Edge { angle: end, on_the_way: :clear, on_arrival: :at_end }
  }
}
