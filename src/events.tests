import ./kit { Sector, crank, frame }

test "at one moment, bells come before wheels and wheels before trips, each in their own order" {
  var design = Kit()
  brake = design.clutch("brake", crank, frame)
  for _ in 0..2 {
    wheel = design.shaft()
    design.trip("trip", crank, brake)
    design.intermittent("index", crank.gear(4), Sector { first: 1, teeth: 1 }, wheel.gear(4))
    _ = design.bell(crank, [])
  }

  moment = Time.at_tick(1)
  var events = Events(design), order = List<Source>()
  for source in copy events.sources_on[crank.index] { events.schedule(source, moment) }
  while events.first_until(moment) is some(source) {
    order.push(source)
    events.schedule(source, none)
  }

  expect order == [:bell(0), :bell(1), :wheel(0), :wheel(1), :trip(0), :trip(1)]
}
