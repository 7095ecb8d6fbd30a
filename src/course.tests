// Few values, so that a grid is often used again, with some that are too long for one.
type Choice = Int where 0 <= it < 8
const tops = [0, 0, 1, -3, 35, -313, 1 << 44, Int.min_value()]
const bottoms = [1, 1, 2, 9, 360, 313, 1 << 31, Int.max_value()]

type Step = change(Choice, Choice) | wait(u8, Choice) | move_origin

test "a course agrees with adding up each move" (steps: List<Step>) {
  var courses = Courses.at_rest(1), grid = Grid()
  var angle = fraction.zero, speed = fraction.zero, now = fraction.zero
  for step in steps + steps {
    match step {
      :change(top, bottom) => {
        speed = Fraction(tops[top], bottoms[bottom])
        courses.change_speed(0, Speed(speed), Time.of(now))
      }
      :wait(top, bottom) => {
        wait = Fraction(top, bottoms[bottom])
        now = now.add(wait)
        angle = angle.add(speed.mul(wait))
      }
      :move_origin => courses.move_origin(replace(edit now, fraction.zero))
    }

    expect courses.heading(0) == speed.sign()
    expect courses.angle_on(edit grid, 0, Time.of(now)) == angle
    for tick in [0, 7, 360, 1 << 40] {
      expect courses.angle(0, tick) == angle.add(speed.mul(Fraction(tick).sub(now)))
    }

    if speed.sign() != 0 {
      expect courses.time_at(0, angle.floor().top(), angle.fractional_part()).ticks() == now
    }
  }
}
