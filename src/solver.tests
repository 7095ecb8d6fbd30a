import ./fraction

fn link(part: Size, terms: [(Size, Int)]) -> Link {
  Link { part, row: Row(terms.map(((unknown, n)) => Term { unknown, coefficient: :small(n) })) }
}

// Shows the speeds of four shafts, for one turn of the crank, or else the parts that conflict.
fn solved(
  take links: List<Link>,
  direction: Direction = :forward,
  take forks: List<Fork> = [],
) -> Text {
  match (Problem { shaft_count: 4, direction, links, forks }).solve() {
    :turns(speeds) => {
      scale = speeds[crank].mul(:small(direction.sign))
      speeds.map(speed => "{fraction.ratio(speed, scale)}").join(" ")
    }
    :jams(parts) => "jams {parts}"
  }
}

test "a train follows the crank, and a shaft that nothing drives stands still" {
  train: List<Link> = [link(0, [(0, 12), (1, 30)]), link(1, [(1, 10), (2, 7)])]
  expect solved(train) == "1 -2/5 4/7 0"
  expect solved(train, :backward) == "-1 2/5 -4/7 0"
}

test "drag shares out what the links leave open" {
  differential = link(0, [(1, 1), (2, 1), (0, -2)])
  expect solved([differential]) == "1 1 1 0"
  expect solved([differential, link(1, [(2, 1), (3, 1)])]) == "1 4/3 2/3 -2/3"
  expect solved([differential, link(1, [(2, 1)])]) == "1 2 0 0"
}

test "a jam leaves out a bystander and a repeated link" {
  a = link(0, [(0, 1), (1, 1)])
  bystander = link(1, [(1, 1), (3, 1)])
  b = link(2, [(1, 1), (2, 1)])
  c = link(3, [(2, 1), (0, 1)])
  expect solved([a, bystander, b, c, Link { ..c, part: 4 }]) == "jams [0, 2, 3]"
}

test "a locked train that the crank doesn't drive is no jam" {
  expect solved([link(0, [(1, 1), (2, 1)]), link(1, [(1, 1), (2, 2)])]) == "1 0 0 0"
}

// Shaft 2 meshes with shaft 1 if that goes forward, and is locked if it goes back.
fn edge() -> Fork {
  inward = link(9, [(1, 1)]).row
  Fork { part: 9, inward, meshed: [link(9, [(1, 1), (2, 1)])], clear: [link(9, [(2, 1)])] }
}

test "a fork goes the way that its shaft is driven" {
  chain = link(0, [(0, 1), (1, -1)])
  expect solved([chain], :forward, [edge()]) == "1 1 -1 0"
  expect solved([chain], :backward, [edge()]) == "-1 -1 0 0"
}

test "a shaft that can't enter a fork stalls there if it's able to, and otherwise jams" {
  brake = link(1, [(2, 1)])
  expect solved([link(0, [(1, 1), (3, 1), (0, -2)]), brake], :forward, [edge()]) == "1 0 0 2"
  expect solved([link(0, [(0, 1), (1, -1)]), brake], :forward, [edge()]) == "jams [0, 1, 9]"
}
