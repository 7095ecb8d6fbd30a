// Which of a fixed set of sources has the next event. Each has at most one that's due.
//
// It's a knockout tournament. A new time replays one match in each round, and the winners are
// chosen without branches, which a heap's comparisons would often mispredict.

import ./time { Time }

// An entry is a time's rank, above `source_bits` for its source. The winner is at 1, the match at n
// is between 2n and 2n + 1, and the sources fill the last half.
pub type Agenda { entries: List<u64>, source_bits: Int where 0 <= it <= 31, times: List<Time> }

// Entries from here up are for idle sources. Each has a rank of its own, so that they never tie.
const idle: u64 = 1 << 63

pub fn Agenda.new(source_count: Size) -> Agenda {
  source_bits = max(source_count - 1, 0).bit_width()
  width = 1 << source_bits
  var entries = List.filled_by(2 * width, at => idle | u64(max(at - width, 0) << source_bits))
  for at in reverse 1..width { entries[at] = entries[2 * at] }
  Agenda { entries, source_bits, times: List.filled(source_count, Time.at_tick(0)) }
}

// Returns the source with the earliest event. Of several at the same time, it's the one with the
// lowest number.
pub inline fn Agenda.first(self) -> Size? {
  if @entries[1] >= idle { none } else { @source_of(@entries[1]) }
}

pub inline fn Agenda.first_until(self, limit: Time) -> Size? {
  source = try @first()
  if @times[source].compare(limit) > 0 { none } else { source }
}

pub inline fn Agenda.time_of(self, source: Size) -> read Time { @times[source] }

inline fn Agenda.source_of(self, entry: u64) -> Size { Int(entry & ((u64(1) << @source_bits) - 1)) }

pub inline fn Agenda.schedule(edit self, source: Size, take due: Time) {
  // Times that are too late to fit are all given the last rank, and so are compared in full.
  rank = min(u64(due.rank), (idle - 1) >> @source_bits)
  @times[source] = due
  @enter(source, (rank << @source_bits) | u64(source))
}

pub inline fn Agenda.cancel(edit self, source: Size) {
  @enter(source, idle | u64(source << @source_bits))
}

inline fn Agenda.enter(edit self, source: Size, entry: u64) {
  width = u64(1) << @source_bits
  var at = Int(width) + source, winner = entry
  while at > 1 {
    @entries[at] = winner
    rival = @entries[at ^ 1]
    if (rival ^ winner) < width {
      winner = @break_tie(winner, rival)
    } else {
      winner = min(winner, rival)
    }

    at >>= 1
  }

  @entries[1] = winner
}

fn Agenda.break_tie(self, a: u64, b: u64) -> u64 {
  order = @times[@source_of(a)].compare(@times[@source_of(b)])
  if (order, a) < (0, b) { a } else { b }
}
