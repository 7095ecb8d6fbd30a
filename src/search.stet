// Searches for a way through a problem's forks.
//
// It solves for the links, and takes a side at each fork that the answer would break. It backs up
// if the goal is held on that side, so it only gives up if it's held on every way through. Each
// fork could double the work, which `first_side` and `shortcut` each avoid in one common case.

part of solver

fn Problem.search(self, links: [Link], goal: Row) -> Finding {
  claim if result is :held(hold) { hold.stops(goal) and hold.is_among(links, @forks) }

  var search = Search(self, goal, steps: Int.max_value())
  search.explore(links) catch _ { panic("only a shortcut can run out of steps") }
}

type Search {
  problem: read Problem,
  goal: read Row,

  // What last held the goal on the first side of each fork.
  last_holds: List<Hold?>,

  // A step is one solution of some links.
  steps_left: Int,
}
  claim every known in @last_holds {
    if known is some(hold) {
      hold.stops(@goal) and every fork in hold.forks { @problem.forks.has(fork) }
    }
  }

// A search has used up its steps with a fork still broken, so it has found nothing either way.
type OutOfSteps {}

fn Search.new(problem: Problem, goal: Row, steps: Int) -> Search {
  last_holds = List<Hold?>.filled(problem.forks.size, none)
  Search { problem, goal, last_holds, steps_left: steps }
}

// Whether a hold stops the goal, with only these links and the problem's forks.
spec fn Search.is_held_by(self, hold: Hold, links: [Link]) -> Bool {
  hold.stops(@goal) and hold.is_among(links, @problem.forks)
}

// allow(may-not-terminate): each level settles one more fork, which then stays settled.
fn Search.explore(edit self, links: [Link]) -> Finding fails OutOfSteps {
  claim if succeeds and result is :held(hold) { @is_held_by(hold, links) }

  problem = @problem
  @steps_left -= 1
  finding = problem.settle(links, @goal)
  :moves(speeds) = finding else return finding
  at = problem.forks.find_where(each_fork => not each_fork.allows(speeds)) else return finding
  if @steps_left <= 0 { fail OutOfSteps {} }

  fork = problem.forks[at]
  (sides, steps_before) = (fork.sides(speeds), @steps_left)
  attempt = @first_side(at, links + sides[0])
  :held(first) = attempt else return attempt

  // A hold that doesn't involve this fork would be there on its other side too.
  needed = first.loads_on(sides[0])
  if needed.is_empty() { return attempt }

  @last_holds[at] = first
  other_links = links + sides[1]
  if @shortcut(other_links, needed, first_side_steps: steps_before - @steps_left) is some(bearers) {
    return :held(fork.join_holds(sides, first, bearers))
  }

  retry = @explore(other_links)
  :held(second) = retry else return retry
  if second.loads_on(sides[1]).is_empty() { return retry }
  :held(fork.join_holds(sides, first, second))
}

// Joins a hold on each of its sides, with itself in place of their loads on those sides. A motion
// that it permits is on one of its sides, and that side's hold stops it.
fn Fork.join_holds(self, sides: [List<Link>], first: Hold, second: Hold) -> Hold {
  claim result.forks.has(self)
  claim every load in result.loads {
    (first.loads.has(load) and not sides[0].has(load.link))
      or (second.loads.has(load) and not sides[1].has(load.link))
  }

  claim every motion: [Rational] {
    if result.permits(motion) and all_permit(sides[0], motion) { first.permits(motion) }
  }

  claim every motion: [Rational] {
    if result.permits(motion) and all_permit(sides[1], motion) { second.permits(motion) }
  }

  first.apart_from(sides[0]).joined(Hold { forks: [self] }).joined(second.apart_from(sides[1]))
}

// Explores a fork's first side, unless what held the goal there last time still does. Backing up
// past the fork would otherwise forget that this side is wrong.
// allow(may-not-terminate): it only calls `explore`.
fn Search.first_side(edit self, fork: Size, links: [Link]) -> Finding fails OutOfSteps {
  claim if succeeds and result is :held(hold) { @is_held_by(hold, links) }

  if @last_holds[fork] is some(known) and known.is_borne_by(links) { return :held(known) }
  @explore(links)
}

// Returns how the links of a fork's other side could bear the loads on its first, if that's quickly
// found. The goal is then held on both sides, as by a wheel that's held whichever way its driver
// goes. Asking is wasted if the other side moves, so it gets only the steps that the first took.
// allow(may-not-terminate): it only calls `bear`.
fn Search.shortcut(edit self, links: [Link], loads: [Load], first_side_steps: Int) -> Hold? {
  claim if result is some(hold) { hold.is_among(links, @problem.forks) and hold.bears(loads) }

  var allowance = min(first_side_steps, @steps_left)
  if allowance <= 1 or @problem.settle(links, @goal) is :held(_) { return none }

  @steps_left -= allowance
  bearers = @problem.bear(links, loads, edit allowance)
  @steps_left += allowance
  bearers
}

// Whether it permits only motions that these loads do.
spec fn Hold.bears(self, loads: [Load]) -> Bool {
  every motion: [Rational] {
    if @permits(motion) {
      every load in loads { load.permits(motion) }
    }
  }
}

// Returns how these links could bear some other links' loads in their place, or none if they can't
// or the steps run out.
// allow(may-not-terminate): it's called with one more fork settled, as `explore` is.
fn Problem.bear(self, links: [Link], loads: [Load], edit steps_left: Int) -> Hold? {
  claim if result is some(hold) { hold.is_among(links, @forks) and hold.bears(loads) }

  var all = Hold {}
  for at, load in loads {
    invariant all.bears(loads[..at])

    strain = load.strain()
    var search = Search(self, goal: strain, steps: steps_left)
    finding: Finding? = search.explore(links) catch OutOfSteps(_) { none }
    steps_left = search.steps_left
    some(:held(hold)) = finding else return none
    all = all.joined(hold)
  }

  all
}
