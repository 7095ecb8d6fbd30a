// Which of a fixed set of sources has the next event. Each has at most one that's due.
//
// It's a knockout tournament. A new time replays one match in each round, and the winners are
// chosen without branches, which a heap's comparisons would often mispredict.

import hint
import ./time { Time }

data Entry { rank: Int, source: Size }

// The winner is at 1, the match at n is between 2n and 2n + 1, and the sources fill the last half.
pub type Agenda { entries: List<Entry>, times: List<Time> }

pub fn Agenda.new(source_count: Size) -> Agenda {
  width = 1 << max(source_count - 1, 0).bit_width()
  var entries = List.filled_by(2 * width, at => idle(max(at - width, 0)))
  for at in reverse 1..width { entries[at] = entries[2 * at + 1] }
  Agenda { entries, times: List.filled(source_count, Time.at_tick(0)) }
}

// An idle source comes after any time, and has a rank of its own so that it never ties.
inline fn idle(source: Size) -> Entry { Entry { rank: Int.max_value() - source, source } }

pub inline fn Agenda.first_rank(self) -> Int { @entries[1].rank }

pub inline fn Agenda.time_of(self, source: Size) -> read Time { @times[source] }

// Returns the source with the earliest event, unless that's after the limit. Of several at the same
// time, it's the one with the lowest number.
pub inline fn Agenda.first_until(self, limit: Time) -> Size? {
  first = @entries[1]
  if first.rank > limit.rank or @times[first.source].compare(limit) > 0 { return none }
  first.source
}

pub inline fn Agenda.schedule(edit self, source: Size, take due: Time) {
  rank = due.rank
  @times[source] = due
  @enter(Entry { rank, source })
}

pub inline fn Agenda.cancel(edit self, source: Size) { @enter(idle(source)) }

fn Agenda.enter(edit self, entry: Entry) {
  var at = @entries.size / 2 + entry.source, rank = entry.rank, source = entry.source
  while at > 1 {
    @entries[at] = Entry { rank, source }
    rival = @entries[at ^ 1]
    if rival.rank == rank { source = @earlier(source, rival.source) }
    source = if rival.rank < rank { rival.source } else { source }
    rank = min(rank, rival.rank)
    at >>= 1
  }

  @entries[1] = Entry { rank, source }
}

fn Agenda.earlier(self, a: Size, b: Size) -> Size {
  hint.no_inline()
  if (@times[a].compare(@times[b]), a) < (0, b) { a } else { b }
}
