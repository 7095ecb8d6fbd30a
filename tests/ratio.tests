// Plain fractions for the model, which shares no arithmetic with the package.

import big { Integer }

pub data Ratio { top: Integer, bottom: Integer }

pub fn Ratio.new(top: i128, bottom: i128 = 1) -> Ratio {
  reduced(Integer.from_i128(top), Integer.from_i128(bottom))
}

fn reduced(top: Integer, bottom: Integer) -> Ratio {
  common = top.magnitude.gcd(bottom.magnitude).to_integer().mul_int(bottom.sign())
  Ratio { top: quotient(top, common), bottom: quotient(bottom, common) }
}

fn quotient(a: Integer, b: Integer) -> Integer {
  a.div_rem_floor(b)?.quotient else panic("divided by 0")
}

pub fn Ratio.plus(self, other: Ratio) -> Ratio {
  reduced(@top.mul(other.bottom).add(other.top.mul(@bottom)), @bottom.mul(other.bottom))
}

pub fn Ratio.minus(self, other: Ratio) -> Ratio { @plus(Ratio { ..other, top: other.top.neg() }) }

pub fn Ratio.times(self, other: Ratio) -> Ratio {
  reduced(@top.mul(other.top), @bottom.mul(other.bottom))
}

pub fn Ratio.over(self, other: Ratio) -> Ratio {
  reduced(@top.mul(other.bottom), @bottom.mul(other.top))
}

pub fn Ratio.sign(self) -> Int { @top.sign() }

pub fn Ratio.is_below(self, other: Ratio) -> Bool {
  @top.mul(other.bottom).compare(other.top.mul(@bottom)) < 0
}

pub fn Ratio.floor(self) -> Int {
  quotient(@top, @bottom).to_int() else panic("too many turns")
}
