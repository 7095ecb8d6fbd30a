// Which of a fixed set of sources has the next event. Each has at most one that's due.
//
// It's a knockout tournament. A new time replays one match in each round, and the winners are
// chosen without branches, which a heap's comparisons would often mispredict.

part proofs/agenda

import ./math/rational { Rational, integer }
import ./time { Time }

// An entry is a time's rank, above `source_bits` for its source. The winner is at 1, the match at n
// is between 2n and 2n + 1, and the sources fill the last half.
pub type Agenda {
  entries: List<u64>,
  source_bits: SourceBits,
  times: List<Time>,
  is_due: ProofOnly<List<Bool>>,
}
  claim is_played(@entries, Field { source_bits: @source_bits, times: @times, is_due: @is_due })

type SourceBits = Int where 0 <= it <= 31

// When a source's event is due, if it has one.
pub spec fn Agenda.due(self, source: Int) -> Rational? { @field().due(source) }

// Whether every event that's due comes after this time.
pub spec fn Agenda.is_clear_until(self, time: Rational) -> Bool {
  opaque

  every source: Int {
    if @due(source) is some(due) { time.compare(due) < 0 }
  }
}

// Entries from here up are for idle sources. Each has a rank of its own, so that they never tie.
const idle: u64 = 1 << 63

pub fn Agenda.new(source_count: Size) -> Agenda {
  claim every source: Int { result.due(source) is none }

  source_bits = max(source_count - 1, 0).bit_width()
  width = 1 << source_bits
  var entries = List.filled_by(2 * width, at => idle | u64(max(at - width, 0) << source_bits))
  for at in reverse 1..width { entries[at] = entries[2 * at] }

  Agenda {
    entries,
    source_bits,
    times: List.filled(source_count, Time.at_tick(0)),
    is_due: proof_only(List.filled(source_count, false)),
  }
}

// Returns the source with the earliest event. Of several at the same time, it's the one with the
// lowest number.
pub inline fn Agenda.first(self) -> Size? {
  claim every other: Int {
    if @due(other) is some(later) {
      result is some(source) and @due(source) is some(due) and due.compare(later) <= 0
    }
  }

  prove every other in 0..@times.size { is_under(1, @field().leaf(other)) }

  if @entries[1] >= idle { none } else { source_of(@entries[1], @source_bits) }
}

pub inline fn Agenda.first_until(self, limit: Time) -> Size? {
  source = try @first()
  if @times[source].compare(limit) > 0 { none } else { source }
}

// Returns the last tick that ends before any event, or the last that an Int can count.
pub inline fn Agenda.last_clear_tick(self) -> Int {
  claim result < 0 or @is_clear_until(integer(result))

  source = @first() else return Int.max_value()
  tick = @times[source].tick_before()
  prove every other: Int {
    if tick >= 0 and @due(other) is some(due) { integer(tick).compare(due) < 0 }
  }

  tick
}

pub inline fn Agenda.time_of(self, source: Size) -> read Time {
  claim if @due(source) is some(due) { result.value() == due }

  @times[source]
}

inline fn source_of(entry: u64, source_bits: SourceBits) -> Size {
  Int(entry & ((u64(1) << source_bits) - 1))
}

// Times that are too late to fit are all given the last rank, and so are compared in full.
inline fn last_rank(source_bits: SourceBits) -> u64 { (idle - 1) >> source_bits }

pub inline fn Agenda.schedule(edit self, source: Size, take due: Time) {
  spec time = (old due).value()

  claim every other: Int {
    @due(other) == if other == source { time } else { (old self).due(other) }
  }

  spec before = @field()
  rank = min(u64(due.rank), last_rank(@source_bits))
  @times[source] = due
  @is_due = proof_only(@is_due.with_item_at(source, true))
  entry = (rank << @source_bits) | u64(source)
  proof packs(rank, u64(source), @source_bits)
  enter(edit @entries, @times, @source_bits, source, entry, proof_only(before), @is_due)
}

pub inline fn Agenda.cancel(edit self, source: Size) {
  require source < @times.size
  claim every other: Int {
    @due(other) == if other == source { none } else { (old self).due(other) }
  }

  spec before = @field()
  @is_due = proof_only(@is_due.with_item_at(source, false))
  entry = idle | u64(source << @source_bits)
  enter(edit @entries, @times, @source_bits, source, entry, proof_only(before), @is_due)
}

// Replays the matches of a source whose time has changed.
inline fn enter(
  edit entries: [u64],
  times: [Time],
  source_bits: SourceBits,
  source: Size,
  entry: u64,
  before: ProofOnly<Field>,
  is_due: ProofOnly<List<Bool>>,
) {
  spec field = Field { source_bits, times, is_due }

  proved require is_played(entries, before), field.changes(before, source, entry)
  claim is_played(entries, field)

  proof first_round(entries, before, field, source, entry)
  width = u64(1) << source_bits
  var at = Int(width) + source, winner = entry
  while at > 1 {
    invariant 1 <= at < entries.size, field.is_won_by(winner, at)
    invariant every node in 1..entries.size {
      is_under(node, at) or field.is_won_by(entries[node], node)
    }

    entries[at] = winner
    rival = entries[at ^ 1]
    prove at ^ 1 == at + 1 - 2 * (at % 2)
    proof next_round(field, at, winner, rival)
    if (rival ^ winner) < width {
      winner = break_tie(winner, rival, times, source_bits)
    } else {
      winner = min(winner, rival)
    }

    at >>= 1
  }

  entries[1] = winner
}

fn break_tie(a: u64, b: u64, times: [Time], source_bits: SourceBits) -> u64 {
  order = times[source_of(a, source_bits)].compare(times[source_of(b, source_bits)])
  if (order, a) < (0, b) { a } else { b }
}
