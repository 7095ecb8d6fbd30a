// A shop-window display of about 150 shafts, and the show that its caller puts on.

import clockwork { Clutch, Fraction, Kit, Machine, Sector, Shaft, crank, frame }
import random

pub const ticks_per_turn = 360
const scene_count = 6
const figure_count = 30

// In the `usual` display, neighbors share a scene and one figure has a brake. The other two make
// far longer numbers: in `braked` every figure takes its turn to jam, and in `dragged` neighbors
// are in different scenes, so that a differential drags a scene that's switched off.
pub type Layout = usual | braked | dragged

// What comes between the crank and the main ratchet. Each gearbox is 1 to 1 overall, and has its
// ring held by a band, meshed with its arm or clutched to its arm. A winder has a second ratchet
// for when the crank goes back, whose wheel is the main shaft or is chained to it.
pub type Drive =
  | plain
  | banded_gearbox
  | meshed_gearbox
  | clutched_gearbox
  | winder
  | chained_winder

// The drive's shafts aren't among the `shafts`, which are those that are drawn.
pub data Display {
  kit: Kit,
  shafts: List<Shaft>,
  scenes: List<Clutch>,
  brakes: List<Clutch>,
  gear: Clutch? = none,
}

pub fn Display.new(seed: Int, layout: Layout = :usual, drive: Drive = :plain) -> Display {
  var rng = random.new(seed)
  var display = Display { kit: Kit(), shafts: [crank], scenes: [], brakes: [] }
  main_shaft = display.add_shaft()
  display.add_drive(drive, main_shaft)

  var scene_shafts = List<Shaft>()
  for scene in 0..scene_count {
    shaft = display.add_shaft()
    display.scenes.push(display.kit.clutch("scene {scene}", main_shaft, shaft))
    scene_shafts.push(shaft)
  }

  var wheels = List<Shaft>()
  for figure in 0..figure_count {
    scene = if layout == :dragged { figure % scene_count } else { figure / 5 }
    wheel = display.add_figure(edit rng, "figure {figure}", scene_shafts[scene])
    wheels.push(wheel)
    if figure % 3 == 2 {
      ratcheted = display.add_shaft()
      display.kit.ratchet("ratchet {figure}", wheel, ratcheted)
    }

    if figure % 5 == 4 {
      carrier = display.add_shaft()
      display.kit.differential("differential {figure}", wheels[figure - 1], wheel, carrier)
    }

    if figure == 7 or layout == :braked {
      display.brakes.push(display.kit.clutch("brake {figure}", wheel, frame))
    }
  }

  display
}

fn Display.add_shaft(edit self) -> Shaft {
  shaft = @kit.shaft()
  @shafts.push(shaft)
  shaft
}

fn Display.add_drive(edit self, drive: Drive, main_shaft: Shaft) {
  driver = match drive {
    :plain => crank
    :banded_gearbox => {
      (ring, arm) = @add_gearbox(ring_teeth: 40)
      @gear = @kit.clutch("band", ring, frame)
      @step_up(arm)
    }
    :meshed_gearbox => {
      (ring, arm) = @add_gearbox(ring_teeth: 30)
      @kit.mesh("back", arm.gear(10), ring.gear(30))
      @step_up(arm)
    }
    :clutched_gearbox => {
      (ring, arm) = @add_gearbox(ring_teeth: 40)
      @gear = @kit.clutch("direct", ring, arm)
      arm
    }
    :winder => {
      @add_second_ratchet(main_shaft)
      crank
    }
    :chained_winder => {
      wheel = @kit.shaft()
      @add_second_ratchet(wheel)
      @kit.chain("winder chain", wheel.gear(20), main_shaft.gear(20))
      crank
    }
  }

  @kit.ratchet("main ratchet", driver, wheel: main_shaft)
}

fn Display.add_gearbox(edit self, ring_teeth: Int) -> (Shaft, Shaft) {
  [ring, arm] = [@kit.shaft(), @kit.shaft()]
  @kit.planetary("gearbox", crank.gear(20), ring.gear(ring_teeth), arm)
  (ring, arm)
}

fn Display.step_up(edit self, arm: Shaft) -> Shaft {
  output = @kit.shaft()
  @kit.chain("step up", arm.gear(60), output.gear(20))
  output
}

fn Display.add_second_ratchet(edit self, wheel: Shaft) {
  back = @kit.shaft()
  @kit.mesh("back", crank.gear(20), back.gear(20))
  @kit.ratchet("second ratchet", back, wheel)
}

// Adds three meshes, and then an intermittent wheel with a bell. Returns that wheel.
fn Display.add_figure(edit self, edit rng: random.Rng, name: Str, scene: Shaft) -> Shaft {
  var last = scene
  for stage in 0..3 {
    next = @add_shaft()
    driving = any_teeth(edit rng)
    @kit.mesh("{name} mesh {stage}", last.gear(driving), next.gear(any_teeth(edit rng)))
    last = next
  }

  wheel = @add_shaft()
  teeth = any_teeth(edit rng)
  first = rng.below(teeth)
  sector = Sector { first, teeth: 1 + rng.below(teeth - 1) }
  @kit.intermittent("{name} sector", last.gear(teeth), sector, wheel.gear(any_teeth(edit rng)))
  _ = @kit.bell(wheel, List.filled_by(3, third => Fraction(third * 8 + rng.below(8), 24)))
  wheel
}

fn any_teeth(edit rng: random.Rng) -> Int { 8 + rng.below(89) }

// What the caller does before one turn of the crank, and whether it draws that turn.
pub data Cue { switched_scene: Clutch?, brake: Clutch?, goes_back: Bool, is_drawn: Bool }

pub fn Display.cue(self, edit rng: random.Rng, turn: Int) -> Cue {
  Cue {
    switched_scene: if turn % 5 == 4 { rng.choice(@scenes) } else { none },
    brake: if turn % 50 == 13 { rng.choice(@brakes) } else { none },
    goes_back: turn % 20 == 19,
    is_drawn: turn % 10 == 0,
  }
}

pub fn Display.start(self) -> Machine {
  var machine = Machine(@kit, ticks_per_turn)
  for scene in @scenes { machine.set_clutch(scene, true) }
  if @gear is some(gear) { machine.set_clutch(gear, true) }
  machine
}
