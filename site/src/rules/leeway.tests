import random
import ./finds { Count }
import ./helpers { dig_of, shelf_ids, slow_margin, slow_precedes }

fn marks_of(dig: Dig) -> List<Bool> { marks(dig.shelved(), dig.styles.size, dig.pins) }

expect marks_of(dig_of([])).is_empty() and marks_of(dig_of([[1]])).is_empty()

test "a chain of pins parts two alike pits, but a pin that they merely share doesn't" {
  var dig = dig_of([[5, 5], [5, 5], [0, 0], [0, 0]])
  expect dig.pin(Pin { earlier: 1, later: 2 }) and dig.pin(Pin { earlier: 0, later: 2 })
  expect dig.pin(Pin { earlier: 3, later: 0 }) and marks_of(dig) == [true]
  expect dig.pin(Pin { earlier: 1, later: 3 }) and marks_of(dig) == [false]

  // A drag may show them in an order that the pins don't allow.
  expect marks(dig.shelved().reversed(), 2, dig.pins) == [false]
}

// What follows is README.md's rule, worked out the slow way. It shares no code with the page.

fn slow_shares(pit: Pit) -> List<Int> {
  pit.counts.map(count => Int(count) * 10_000 / pit.counts.sum(it => Int(it)))
}

fn slow_may_pass(a: Pit, b: Pit, pins: [Pin]) -> Bool {
  var apart = 0
  for style, share in slow_shares(a) { apart += (share - slow_shares(b)[style]).abs() }
  apart <= slow_margin(a) + slow_margin(b)
    and not slow_precedes(pins, a.id, b.id)
    and not slow_precedes(pins, b.id, a.id)
}

// About half of its pairs are alike. Some pits are pinned, and some are empty or set aside.
fn random_dig(seed: u32) -> Dig {
  var rng = random.new(seed)
  (pit_count, style_count) = (Size(1 + rng.below(12)), Size(1 + rng.below(4)))
  var dig = dig_of(List.filled_by(pit_count, _ => {
    most = [1, 4, 12, 12, 40, 40][rng.below(6)]
    List.filled_by(style_count, _ => Count(rng.below(most)))
  }))

  for _ in 0..rng.below(12) {
    _ = dig.pin(Pin { earlier: rng.below(pit_count), later: rng.below(pit_count) })
  }

  for _ in 0..rng.below(3) { dig.set_aside(rng.below(pit_count)) }
  dig
}

test "on random digs, the same pairs are marked as by the slow way" (seed: u32) {
  dig = random_dig(seed)
  shelves = dig.shelved()
  var expected = List<Bool>()
  for at in 1..shelves.size {
    expected.push(slow_may_pass(shelves[at - 1], shelves[at], dig.pins))
  }

  expect marks_of(dig) == expected
}

fn pits_in_leeway(dig: Dig, id: PitId) -> List<PitId> {
  run = of(dig, id) else return []
  shelf_ids(dig)[run.top..=run.bottom]
}

// It takes in each shelf that the pit can get to.
fn slow_leeway(shelves: [Pit], row: Int, pins: [Pin]) -> List<PitId> {
  var reached = List<PitId>()
  for to, pit in shelves {
    on_the_way = if to < row { shelves[to..row] } else { shelves[row + 1..to + 1] }
    if on_the_way.all(other => slow_may_pass(shelves[row], other, pins)) { reached.push(pit.id) }
  }

  reached
}

test "on random digs, each leeway is as by the slow way, and a drop anywhere in it is allowed" (
  seed: u32,
) {
  dig = random_dig(seed)
  for pit in dig.pits { expect (of(dig, pit.id) is none) == not pit.is_shelved() }
  order = shelf_ids(dig)
  for row, id in order {
    expect pits_in_leeway(dig, id) == slow_leeway(dig.shelved(), row, dig.pins)
    run = of(dig, id) else panic("it's on the shelves")
    for to in run.top..=run.bottom {
      var dropped = order.filter(other => other != id)
      dropped.insert(to, id)
      expect dig.pin_against(dropped) is none
    }
  }
}

test "turning random digs over keeps the marks and each leeway" (seed: u32) {
  var dig = random_dig(seed)
  while dig.is_dated() { dig.unpin(dig.pins[0]) }
  turned = dig.arranged(shelf_ids(dig).reversed())
  expect marks_of(turned) == marks_of(dig).reversed()
  for pit in dig.pits {
    expect pits_in_leeway(turned, pit.id) == pits_in_leeway(dig, pit.id).reversed()
  }
}
