import ./kit { crank }

// Otherwise the rules about a part would be about no machine at all.
test "a machine's kit begins with the parts that the kit had at each step" {
  var design = Kit()
  wheel = design.shaft()
  design.mesh("mesh", crank.gear(12), wheel.gear(30))
  early = copy design

  barrel = design.shaft()
  design.ratchet("click", wheel, barrel)
  var toy = Machine(design, ticks_per_turn: 7)
  toy.turn(-30)
  expect toy.design.parts.starts_with(early.parts) and toy.design.parts == design.parts
}
