// Runs the shop-window display, and prints a summary of all that its caller saw.
//
// Usage: window [TURNS [LAYOUT [SEED [forecast | DRIVE]]]]
//
// With `forecast`, it also forecasts after every tick, and prints a summary of those first.

import clockwork { Machine }
import random
import ./display { Display, Drive, Layout }

data Summary { strikes: Int = 0, jams: Int = 0, heard: F64 = 0.0, drawn: F64 = 0.0 }

fn draw(machine: Machine, window: Display) -> F64 {
  var sum = 0.0
  for shaft in window.shafts {
    sum += machine.angle(shaft).to_float() else panic("it's too far")
  }

  sum
}

data Forecasts { jams: Int = 0, loose: Int = 0, speeds: F64 = 0.0 }

fn Forecasts.add(edit self, edit machine: Machine, window: Display) {
  motion = machine.forecast(:forward) catch _ {
    @jams += 1
    return
  }

  @loose += motion.loose_shafts().size
  for shaft in window.shafts {
    @speeds += motion.speed(shaft).to_float() else panic("it's too fast")
  }
}

// A brake stays on until it jams the crank.
inline fn tick(edit machine: Machine, window: Display, ticks: Int, edit summary: Summary) {
  machine.turn(ticks) catch _ {
    summary.jams += 1
    for brake in window.brakes { machine.set_clutch(brake, false) }
  }
}

fn main() {
  args = Env.args()
  turns = args.get(0)?.to_int() else 4000
  layout = Layout.from_name(args.get(1)?.text() else "usual") else panic("there's no such layout")
  seed = args.get(2)?.to_int() else 1
  option = args.get(3)?.text() else "plain"
  is_forecast = option == "forecast"
  drive =
    Drive.from_name(if is_forecast { "plain" } else { option }) else panic("there's no such drive")

  window = Display(seed, layout, drive)
  var machine = window.start(), rng = random.new(seed), summary = Summary {}
  var forecasts = Forecasts {}
  for turn in 0..turns {
    cue = window.cue(edit rng, turn)
    if cue.switched_scene is some(scene) {
      machine.set_clutch(scene, not machine.is_engaged(scene))
    }

    if cue.brake is some(brake) { machine.set_clutch(brake, true) }
    if cue.goes_back {
      for _ in 0..display.ticks_per_turn / 4 {
        tick(edit machine, window, -1, edit summary)
        if is_forecast { forecasts.add(edit machine, window) }
      }
    }

    for _ in 0..display.ticks_per_turn {
      tick(edit machine, window, 1, edit summary)
      if is_forecast { forecasts.add(edit machine, window) }
      if cue.is_drawn { summary.drawn += draw(machine, window) }
    }

    for strike in machine.take_strikes() {
      summary.strikes += 1
      angle = strike.crank_angle.to_float() else panic("it's too far")
      summary.heard = summary.heard * 0.999 + angle * F64(strike.bell.number + 1)
    }
  }

  if is_forecast { Console.print("{forecasts}") }
  Console.print("{summary}, with {machine.solutions_kept()} solutions kept")
  for shaft in window.shafts.last_items(3) { Console.print("{machine.angle(shaft)}") }
}
