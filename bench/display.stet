// A shop-window display of about 150 shafts, and the show that its caller puts on.

import clockwork { Clutch, Fraction, Kit, Machine, Sector, Shaft, crank, frame }
import random

pub const ticks_per_turn = 360
const scene_count = 6
const figure_count = 30

// In the `usual` display, neighbors share a scene and one figure has a brake. The other two make
// far longer numbers: in `braked` every figure takes its turn to jam, and in `dragged` neighbors
// are in different scenes, so that a differential drags a scene that's switched off.
pub type Layout = usual | braked | dragged

pub data Display { kit: Kit, shafts: List<Shaft>, scenes: List<Clutch>, brakes: List<Clutch> }

pub fn Display.new(seed: Int, layout: Layout = :usual) -> Display {
  var rng = random.new(seed)
  var display = Display { kit: Kit(), shafts: [crank], scenes: [], brakes: [] }
  main_shaft = display.add_shaft()
  display.kit.ratchet("main ratchet", driver: crank, wheel: main_shaft)

  var scene_shafts = List<Shaft>()
  for scene in 0..scene_count {
    shaft = display.add_shaft()
    display.scenes.push(display.kit.clutch("scene {scene}", main_shaft, shaft))
    scene_shafts.push(shaft)
  }

  var wheels = List<Shaft>()
  for figure in 0..figure_count {
    scene = if layout == :dragged { figure % scene_count } else { figure / 5 }
    wheel = display.add_figure(edit rng, "figure {figure}", scene_shafts[scene])
    wheels.push(wheel)
    if figure % 3 == 2 {
      ratcheted = display.add_shaft()
      display.kit.ratchet("ratchet {figure}", wheel, ratcheted)
    }

    if figure % 5 == 4 {
      carrier = display.add_shaft()
      display.kit.differential("differential {figure}", wheels[figure - 1], wheel, carrier)
    }

    if figure == 7 or layout == :braked {
      display.brakes.push(display.kit.clutch("brake {figure}", wheel, frame))
    }
  }

  display
}

fn Display.add_shaft(edit self) -> Shaft {
  shaft = @kit.shaft()
  @shafts.push(shaft)
  shaft
}

// Adds three meshes, and then an intermittent wheel with a bell. Returns that wheel.
fn Display.add_figure(edit self, edit rng: random.Rng, name: Str, scene: Shaft) -> Shaft {
  var last = scene
  for stage in 0..3 {
    next = @add_shaft()
    driving = any_teeth(edit rng)
    @kit.mesh("{name} mesh {stage}", last.gear(driving), next.gear(any_teeth(edit rng)))
    last = next
  }

  wheel = @add_shaft()
  teeth = any_teeth(edit rng)
  first = rng.below(teeth)
  sector = Sector { first, teeth: 1 + rng.below(teeth - 1) }
  @kit.intermittent("{name} sector", last.gear(teeth), sector, wheel.gear(any_teeth(edit rng)))
  _ = @kit.bell(wheel, List.filled_by(3, third => Fraction(third * 8 + rng.below(8), 24)))
  wheel
}

fn any_teeth(edit rng: random.Rng) -> Int { 8 + rng.below(89) }

// What the caller does before one turn of the crank, and whether it draws that turn.
pub data Cue { switched_scene: Clutch?, brake: Clutch?, goes_back: Bool, is_drawn: Bool }

pub fn Display.cue(self, edit rng: random.Rng, turn: Int) -> Cue {
  Cue {
    switched_scene: if turn % 5 == 4 { rng.choice(@scenes) } else { none },
    brake: if turn % 50 == 13 { rng.choice(@brakes) } else { none },
    goes_back: turn % 20 == 19,
    is_drawn: turn % 10 == 0,
  }
}

pub fn Display.start(self) -> Machine {
  var machine = Machine(@kit, ticks_per_turn)
  for scene in @scenes { machine.set_clutch(scene, true) }
  machine
}
