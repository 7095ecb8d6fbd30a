// A program that uses the package. It tests a toy before its gears are cut: a barrel plays a tune,
// a bird nods in time, and a dial counts the plays.

import clockwork { Clutch, Fraction, Kit, Machine, Sector, Shaft, crank, frame }

const notes: List<Text> = ["C", "D", "E", "F", "G"]

// Frère Jacques, with a pin for each beat. A dot is a rest.
const tune = "CDECCDECEFG.EFG."

data Toy { machine: Machine, barrel: Shaft, bird: Shaft, dial: Shaft, brake: Clutch }

fn build_toy() -> Toy {
  var kit = Kit()

  // The ratchet lets a child turn the crank backward without harm.
  drive = kit.shaft()
  barrel = kit.shaft()
  kit.ratchet("click", driver: crank, wheel: drive)
  kit.chain("barrel chain", drive.gear(12), barrel.gear(48))
  for note in notes {
    beats = List.filled_by(tune.size, beat => beat).filter(beat => tune[beat] == note[0])
    _ = kit.bell(barrel, pins: beats.map(beat => Fraction(beat + 1, tune.size)))
  }

  // Two half gears take turns at the bird, and push it opposite ways.
  mirror = kit.shaft()
  bird = kit.shaft()
  half = Sector { first: 0, teeth: 10 }
  kit.mesh("mirror", drive.gear(20), mirror.gear(20))
  kit.intermittent("nod down", drive.gear(20), half, bird.gear(80), :free)
  kit.intermittent("nod up", mirror.gear(20), half, bird.gear(80), :free)

  // The dial moves on by a tenth of a turn, during the barrel's last beat.
  dial = kit.shaft()
  kit.intermittent("counter", barrel.gear(32), Sector { first: 30, teeth: 2 }, dial.gear(20))
  brake = kit.clutch("dial brake", dial, frame)

  Toy { machine: Machine(kit, ticks_per_turn: 360), barrel, bird, dial, brake }
}

fn Toy.play(edit self, title: Str, degrees: Int) {
  Console.print(title)
  @machine.turn(degrees) catch jam { Console.print("  {jam}") }

  heard = @machine.take_strikes().map(strike => notes[strike.bell.number])
  if not heard.is_empty() { Console.print("  bells: {heard.join(" ")}") }

  shafts = [("crank", crank), ("barrel", @barrel), ("bird", @bird), ("dial", @dial)]
  angles = shafts.map(((name, shaft)) => "{name} {@machine.angle(shaft)}")
  Console.print("  turns: {angles.join(", ")}")
}

fn main() {
  var toy = build_toy()
  toy.play("Four turns of the crank", 4 * 360)
  toy.play("One turn backward", -360)
  toy.play("Another 500 degrees", 500)
  toy.machine.set_clutch(toy.brake, true)
  toy.play("Four more turns, with the dial held", 4 * 360)
  toy.machine.set_clutch(toy.brake, false)
  toy.play("A quarter turn, with the dial let go", 90)
}
