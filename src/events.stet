// When each bell, intermittent wheel and trip next has something happen to it.
//
// The agenda knows them only by number, and those numbers never leave this module.

import ./agenda { Agenda }
import ./kit { Kit }
import ./time { Time }

// Each has its number among those of its kind. At any one moment, events come in this order, and
// then in the order of those numbers.
internal type Source = bell(Size) | wheel(Size) | trip(Size)

internal type Events {
  internal readonly agenda: Agenda,

  // For each shaft, the sources whose events depend on it.
  internal readonly sources_on: List<List<Source>>,

  // The agenda has the bells, then the wheels, and then the trips.
  first_wheel: Size,
  first_trip: Size,
}

internal fn Events.new(design: Kit) -> Events {
  var sources_on = List.filled(design.shaft_count, List<Source>())
  for number, pins in design.bells { sources_on[pins.shaft].push(:bell(number)) }
  for number, wheel in design.intermittents { sources_on[wheel.driver].push(:wheel(number)) }
  for number, trip in design.trips { sources_on[trip.pins.shaft].push(:trip(number)) }

  first_wheel = design.bells.size
  first_trip = first_wheel + design.intermittents.size
  Events { agenda: Agenda(first_trip + design.trips.size), sources_on, first_wheel, first_trip }
}

inline fn Events.number_of(self, source: Source) -> Size {
  match source {
    :bell(bell) => bell
    :wheel(wheel) => @first_wheel + wheel
    :trip(trip) => @first_trip + trip
  }
}

inline fn Events.source_at(self, number: Size) -> Source {
  claim @number_of(result) == number

  if number < @first_wheel { return :bell(number) }
  if number < @first_trip { :wheel(number - @first_wheel) } else { :trip(number - @first_trip) }
}

// Returns the source of the earliest event, if that's due by this time.
internal inline fn Events.first_until(self, limit: Time) -> Source? {
  @source_at(try @agenda.first_until(limit))
}

internal inline fn Events.time_of(self, source: Source) -> read Time {
  @agenda.time_of(@number_of(source))
}

// Sets when a source's next event is due, or that it has none coming.
internal inline fn Events.schedule(edit self, source: Source, take due: Time?) {
  number = @number_of(source)
  match take due {
    some(time) => @agenda.schedule(number, time)
    none => @agenda.cancel(number)
  }
}
