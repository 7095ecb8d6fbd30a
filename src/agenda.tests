import ./fraction { Fraction }

type Source = Int where 0 <= it < 5
type Choice = Int where 0 <= it < 3

test "the first source is the earliest, and then the lowest" (
  steps: List<(Source, (Choice, Choice)?)>,
) {
  start = Fraction(each(0, 1 << 45, 1 << 50))
  var agenda = Agenda(5), due = List<Fraction?>.filled(5, none)
  for (source, choices) in steps {
    // Times that are a hair apart have the same rank.
    due[source] =
      choices.map(((ticks, hairs)) => start.add(Fraction(ticks, 3)).add(Fraction(hairs, 1 << 40)))
    if due[source] is some(ticks) {
      agenda.schedule(source, Time.of(ticks))
    } else {
      agenda.cancel(source)
    }

    var first: Size? = none, limit = start.add(Fraction(2, 3))
    for other, ticks in reverse due {
      if ticks is some(sooner) and sooner.compare(limit) <= 0 { (first, limit) = (other, sooner) }
    }

    expect agenda.first_until(Time.of(start.add(Fraction(2, 3)))) == first
  }
}

expect Agenda(0).first_until(Time.at_tick(9)) is none
