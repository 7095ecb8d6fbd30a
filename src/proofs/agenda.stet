// Why the winner of the tournament is the earliest.

part of agenda

// Those who take part.
spec data Field { source_bits: SourceBits, times: List<Time>, is_due: List<Bool> }

spec fn Agenda.field(self) -> Field {
  Field { source_bits: @source_bits, times: @times, is_due: @is_due }
}

spec fn Field.due(self, source: Int) -> Rational? {
  if 0 <= source < @times.size and @is_due.get(source) == true {
    @times[source].value()
  } else {
    none
  }
}

spec fn Field.leaf(self, source: Int) -> Int { (1 << @source_bits) + source }

spec fn Field.fits(self) -> Bool {
  @times.size == @is_due.size and @times.size <= 1 << @source_bits
}

// Whether one place in the tournament is another, or leads up to it.
spec fn is_under(node: Int, other: Int) -> Bool {
  other == node or (other > max(node, 0) and is_under(node, other / 2))
}

// Whether an entry that isn't idle stands for its source's event.
spec fn Field.has(self, entry: u64) -> Bool {
  source = source_of(entry, @source_bits)
  @due(source) is not none
    and entry >> @source_bits == min(@times[source].rank, last_rank(@source_bits))
}

// Whether an entry is the earliest of those under a node, or is idle if all of them are.
spec fn Field.is_won_by(self, entry: u64, node: Int) -> Bool {
  opaque

  source = source_of(entry, @source_bits)
  (entry >= idle or (@has(entry) and is_under(node, @leaf(source))))
    and every other in 0..@times.size {
      if is_under(node, @leaf(other)) and @due(other) is some(later) {
        entry < idle and @due(source) is some(due) and due.compare(later) <= 0
      }
    }
}

spec fn is_played(entries: [u64], field: Field) -> Bool {
  field.fits()
    and entries.size == 2 * (1 << field.source_bits)
    and every node in 1..entries.size { field.is_won_by(entries[node], node) }
}

// Whether this is another field with a new entry for one source.
spec fn Field.changes(self, before: Field, source: Int, entry: u64) -> Bool {
  @fits()
    and @source_bits == before.source_bits
    and @times.size == before.times.size
    and 0 <= source < @times.size
    and (if entry >= idle {
      not @is_due[source]
    } else {
      @has(entry) and source_of(entry, @source_bits) == source
    })
    and every other in 0..@times.size {
      other == source
        or (identical(@times[other], before.times[other])
          and @is_due.get(other) == before.is_due.get(other))
    }
}

proof fn packs(rank: u64, source: u64, source_bits: SourceBits) {
  require rank <= last_rank(source_bits), source < u64(1) << source_bits

  spec entry = (rank << source_bits) | source
  claim entry < idle, entry >> source_bits == rank, source_of(entry, source_bits) == source
}

proof fn is_under_a_half(node: Int, other: Int) {
  require node >= 1
  claim is_under(node, other)
    == (other == node or is_under(2 * node, other) or is_under(2 * node + 1, other))

  if other > node { is_under_a_half(node, other / 2) }
}

proof fn first_round(entries: [u64], before: Field, field: Field, source: Int, entry: u64) {
  require is_played(entries, before), field.changes(before, source, entry)
  claim field.is_won_by(entry, field.leaf(source))
  claim every node in 1..entries.size {
    is_under(node, field.leaf(source)) or field.is_won_by(entries[node], node)
  }
}

// Whether one entry's event is no later than another's.
spec fn Field.beats(self, a: u64, b: u64) -> Bool {
  b >= idle
    or (a < idle
      and @due(source_of(a, @source_bits)) is some(sooner)
      and @due(source_of(b, @source_bits)) is some(later)
      and sooner.compare(later) <= 0)
}

proof fn next_round(field: Field, at: Int, a: u64, b: u64) {
  spec sibling = at + 1 - 2 * (at % 2)
  spec is_tie = (b ^ a) < u64(1) << field.source_bits

  require 1 < at < 2 * field.leaf(0), field.is_won_by(a, at), field.is_won_by(b, sibling)

  claim if not is_tie { field.is_won_by(min(a, b), at / 2) }
  claim if is_tie
      and field.times.get(source_of(a, field.source_bits)) is some(first)
      and field.times.get(source_of(b, field.source_bits)) is some(second) {
    order = first.value().compare(second.value())
    (order > 0 or field.is_won_by(a, at / 2)) and (order < 0 or field.is_won_by(b, at / 2))
  }

  bits = field.source_bits
  prove is_tie == (a >> bits == b >> bits)
    and if is_tie { (a >= idle) == (b >= idle) } else { (a < b) == (a >> bits < b >> bits) } by bits
  if a < idle and b < idle {
    prove field.has(a) and field.has(b)
    (first, second) = (field.times[source_of(a, bits)], field.times[source_of(b, bits)])
    rational.compares_by_difference(first.value(), second.value())
    if first.rank < second.rank { time.in_order_of_rank(first, second) }
    if second.rank < first.rank { time.in_order_of_rank(second, first) }
  }

  if field.beats(a, b) { goes_through(field, at, a, b) }
  if field.beats(b, a) { goes_through(field, sibling, b, a) }
}

proof fn goes_through(field: Field, at: Int, winner: u64, loser: u64) {
  require 1 < at < 2 * field.leaf(0),
    field.is_won_by(winner, at),
    field.is_won_by(loser, at + 1 - 2 * (at % 2))
  require field.beats(winner, loser)
  claim field.is_won_by(winner, at / 2)

  (won, lost) = (source_of(winner, field.source_bits), source_of(loser, field.source_bits))
  prove every other in 0..field.times.size {
    if is_under(at / 2, field.leaf(other)) and field.due(other) is some(later) {
      winner < idle and field.due(won) is some(due) and due.compare(later) <= 0
    }
  } by {
    is_under_a_half(at / 2, field.leaf(other))
    if field.due(won) is some(first) and field.due(lost) is some(second) {
      rational.is_ordered(first, second, field.times[other].value())
    }
  }
}

pub proof fn Agenda.is_clear_sooner(self, sooner: Int, later: Int) {
  claim if sooner <= later and @is_clear_until(integer(later)) { @is_clear_until(integer(sooner)) }

  prove every source: Int {
    if sooner <= later and @due(source) is some(due) and integer(later).compare(due) < 0 {
      integer(sooner).compare(due) < 0
    }
  }
}
