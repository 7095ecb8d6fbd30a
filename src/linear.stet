// Sparse linear equations, solved by fraction-free elimination.
//
// Rows are combined by cross-multiplying, and each is then divided by its common factor. A gear
// touches only two or three shafts, so rows stay short, and their numbers stay as small as the
// ratios that they stand for.

part proofs/linear

import ./math/motion { holding, is_still, moved, value_of }
import ./math/rational { Rational, integer }
import ./whole { Whole }

pub data Term { unknown: Size, coefficient: Whole }

// A sum of terms. They're in order of their unknowns, and no coefficient is zero.
pub type Row { pub readonly terms: List<Term> = [] }

// What some terms add up to. An unknown that has no value counts as zero.
pub spec fn total(terms: [Term], values: [Rational]) -> Rational {
  last = terms.last() else return rational.zero()
  total(terms[..terms.size - 1], values).plus(last.worth(values))
}

pub spec fn Term.worth(self, values: [Rational]) -> Rational {
  integer(@coefficient.value()).times(value_of(@unknown, values))
}

pub spec fn Row.is_met_by(self, values: [Rational]) -> Bool { total(@terms, values).sign() == 0 }

// Adds up terms, which may be in any order and may repeat an unknown.
pub fn Row.new(take terms: List<Term>) -> Row {
  claim every values: [Rational] { total(result.terms, values) == total(old terms, values) }

  terms.sort_by(term => term.unknown)
  spec sorted = terms
  prove every values: [Rational] { total(sorted, values) == total(old terms, values) } by {
    order_is_ignored(sorted, old terms, values)
  }

  var merged = List<Term>()
  for at, term in take terms {
    invariant every values: [Rational] { total(merged, values) == total(sorted[..at], values) }

    spec before = merged
    if edit merged.last() is some(last) and last.unknown == term.unknown {
      last.coefficient = last.coefficient.add(term.coefficient)
    } else {
      merged.push(term)
    }

    prove every values: [Rational] {
      total(merged, values) == total(before, values).plus(sorted[at].worth(values))
    } by {
      merging_adds(before, sorted[at], merged, values)
    }
  }

  spec with_zeros = merged
  merged.retain(term => term.coefficient.sign() != 0)
  prove every values: [Rational] { total(merged, values) == total(with_zeros, values) } by {
    zeros_are_ignored(with_zeros, values)
  }

  Row { terms: merged }
}

pub fn Row.coefficient(self, unknown: Size) -> Whole {
  at = @terms.partition_point(term => term.unknown < unknown)
  if @terms.get(at) is some(term) and term.unknown == unknown { return term.coefficient }
  whole.zero
}

pub fn Row.evaluate(self, values: [Whole]) -> Whole {
  var sum = whole.zero
  for term in @terms { sum = sum.add(term.coefficient.mul(values[term.unknown])) }
  sum
}

pub fn Row.times(self, factor: Whole) -> Row {
  require factor.sign() != 0
  claim every values: [Rational] {
    total(result.terms, values) == integer(factor.value()).times(total(@terms, values))
  } by {
    total_scales(@terms, result.terms, factor.value(), values)
  }

  Row { terms: @terms.map(term => Term { ..term, coefficient: term.coefficient.mul(factor) }) }
}

// Returns what's left of the row if one unknown is zero.
pub fn Row.without(self, unknown: Size) -> Row {
  claim every term in result.terms { @terms.has(term) and term.unknown != unknown }
  claim every values: [Rational] {
    total(result.terms, values) == total(@terms, holding(unknown, values))
  } by {
    held_term_is_ignored(@terms, unknown, values)
  }

  Row { terms: @terms.filter(term => term.unknown != unknown) }
}

// Returns the row with each unknown replaced by the sum that `definitions` has for it.
pub fn Row.substitute(self, definitions: [Row]) -> Row {
  Row(@terms.flat_map(term => definitions[term.unknown].times(term.coefficient).terms))
}

// Cancels an unknown against a row in which its coefficient is positive, so that the signs of this
// row's other terms are kept.
fn Row.eliminate(self, unknown: Size, pivot: Row) -> Row {
  claim every values: [Rational] {
    if @is_met_by(values) and pivot.is_met_by(values) { result.is_met_by(values) }
  } by {
    rows_combine(self, pivot.coefficient(unknown), pivot, @coefficient(unknown).neg(), values)
  }

  factor = @coefficient(unknown).neg()
  if factor.sign() == 0 { return self }

  Row(@times(pivot.coefficient(unknown)).terms + pivot.times(factor).terms).reduced()
}

// Returns the row divided by its common factor.
pub fn Row.reduced(take self) -> Row {
  claim every values: [Rational] {
    if (old self).is_met_by(values) { result.is_met_by(values) }
  }

  spec before = @terms
  var common = whole.zero
  for term in @terms { common = common.gcd(term.coefficient) }
  for at, edit term in @terms {
    invariant @terms.size == before.size, at == 0 or common.value() > 0
    invariant every other, was in before {
      @terms[other].unknown == was.unknown
        and was.coefficient.value()
          == @terms[other].coefficient.value() * if other < at { common.value() } else { 1 }
    }

    term.coefficient = term.coefficient.exact_div(common)
  }

  prove every values: [Rational] {
    if total(before, values).sign() == 0 { @is_met_by(values) }
  } by {
    total_scales(@terms, before, common.value(), values)
    rational.signs(integer(common.value()), total(@terms, values))
  }

  self
}

// Equations that each say a row is zero, kept in reduced echelon form. One unknown is the `input`,
// which the others are solved in terms of. It stays free unless the equations force it to be zero.
pub type System {
  input: Size,

  // The equation that each unknown is solved by, which is empty if the unknown is free. The
  // unknown's own coefficient is positive, and the others in its equation are all free.
  pivots: List<Row>,

  // For each free unknown, the pivots that may mention it.
  mentions: List<List<Size>>,
}

pub spec fn System.is_met_by(self, values: [Rational]) -> Bool {
  every row in @pivots { row.is_met_by(values) }
}

pub fn System.new(unknown_count: Size, input: Size) -> System {
  require input < unknown_count
  claim every values: [Rational] { result.is_met_by(values) }

  System {
    input,
    pivots: List.filled(unknown_count, Row {}),
    mentions: List.filled(unknown_count, List<Size>()),
  }
}

pub fn System.is_free(self, unknown: Size) -> Bool { @pivots[unknown].terms.is_empty() }

// Whether the equations force an unknown to be zero.
pub fn System.is_zero(self, unknown: Size) -> Bool {
  claim every values: [Rational] {
    if result and @is_met_by(values) { value_of(unknown, values).sign() == 0 }
  } by {
    if @pivots[unknown].terms is [only] { one_term_weighs(only, values) }
  }

  @pivots[unknown].terms.size == 1 and @pivots[unknown].coefficient(unknown).sign() != 0
}

// Adds the equation `equation` = 0. Returns false, and changes nothing, if it follows from the
// others.
pub fn System.add(edit self, equation: Row) -> ignorable Bool {
  claim every values: [Rational] {
    if (old self).is_met_by(values) and equation.is_met_by(values) { @is_met_by(values) }
  }

  var row = copy equation
  for term in equation.terms {
    invariant every values: [Rational] {
      if @is_met_by(values) and equation.is_met_by(values) { row.is_met_by(values) }
    }

    if not @is_free(term.unknown) { row = row.eliminate(term.unknown, @pivots[term.unknown]) }
  }

  // Solving for the unknown that's mentioned least keeps the rows sparse, and rewrites the fewest.
  pivot = row.terms.min_by(term => (term.unknown == @input, @mentions[term.unknown].size))
    else return false

  solved = pivot.unknown
  prove every values: [Rational] {
    if row.is_met_by(values) { integer(-1).times(total(row.terms, values)).sign() == 0 }
  }

  if pivot.coefficient.sign() < 0 { row = row.times(:small(-1)) }
  for other in replace(edit @mentions[solved], []) {
    @set_pivot(other, @pivots[other].eliminate(solved, row))
  }

  @set_pivot(solved, row)
  true
}

fn System.set_pivot(edit self, solved: Size, take row: Row) {
  for term in row.terms {
    is_new = term.unknown != solved and @pivots[solved].coefficient(term.unknown).sign() == 0
    if is_new { @mentions[term.unknown].push(solved) }
  }

  @pivots[solved] = row
}

// Returns each unknown as a sum of parameters, with whole coefficients. There's one parameter for
// each free unknown. It has that unknown's number, and is a positive multiple of it.
pub fn System.general_solution(self) -> List<Row> {
  var scales = List.filled(@pivots.size, whole.one)
  for solved, row in @pivots {
    own = row.coefficient(solved)
    for term in row.terms {
      if term.unknown != solved { scales[term.unknown] = scales[term.unknown].lcm(own) }
    }
  }

  List.filled_by(@pivots.size, unknown => {
    if @is_free(unknown) {
      return Row { terms: [Term { unknown, coefficient: scales[unknown] }] }
    }

    own = @pivots[unknown].coefficient(unknown)
    var terms = @pivots[unknown].terms.filter(term => term.unknown != unknown)
    for edit term in terms {
      term.coefficient = term.coefficient.mul(scales[term.unknown].exact_div(own)).neg()
    }

    Row { terms }
  })
}

// Returns whole values that meet every equation, with the input positive if it can be, and the
// other free unknowns at zero.
pub fn System.solution(self) -> List<Whole> {
  @general_solution().map(row => row.coefficient(@input))
}
