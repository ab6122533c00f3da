import random
import ./helpers { dig_of, shelf_ids, slow_precedes }

// The right order is 0, 2, 1, or its reverse.
fn three_pits() -> Dig { dig_of([[9, 1], [2, 8], [5, 5]]) }

test "a move is kept only if it improves the fit" {
  var dig = three_pits()
  expect not dig.improve([2, 1, 0]) and not dig.improve([1, 0, 2])
  expect shelf_ids(dig) == [0, 1, 2] and dig.score() == 850
  expect dig.improve([0, 2, 1])
  expect shelf_ids(dig) == [0, 2, 1] and dig.score() == 1000
}

test "a nonsensical proposal loses no pit" {
  expect shelf_ids(three_pits().arranged([1, 1, 7, 0])) == [2, 1, 0]
}

test "the first pin turns the stack over if it has to, and a later one moves a pit" {
  var dig = three_pits()
  expect not dig.is_dated()
  expect dig.pin(Pin { earlier: 0, later: 1 })
  expect shelf_ids(dig) == [2, 1, 0] and dig.is_dated()
  expect dig.pin(Pin { earlier: 2, later: 1 })
  expect shelf_ids(dig) == [1, 2, 0]
  expect not dig.pin(Pin { earlier: 1, later: 0 })
}

test "pins hold by way of a pit that's set aside" {
  var dig = three_pits()
  expect dig.pin(Pin { earlier: 2, later: 1 }) and dig.pin(Pin { earlier: 1, later: 0 })
  dig.set_aside(1)
  expect dig.shelf_pins() == [Pin { earlier: 2, later: 0 }]
  expect shelf_ids(dig.arranged([2, 0])) == [0, 2]
  expect dig.pin_against([2, 0]) == Pin { earlier: 2, later: 0 }
  expect dig.pin_against([0, 2]) is none
}

test "a pit that's off the shelves makes way for any order of those that are on them" {
  var dig = dig_of([[9, 1], [0, 0], [2, 8], [5, 5]])
  expect dig.pin(Pin { earlier: 2, later: 1 }) and dig.pin(Pin { earlier: 1, later: 0 })
  order = each([3, 0, 2], [0, 3, 2], [0, 2, 3])
  expect shelf_ids(dig.arranged(order)) == order
}

test "pins hold along a run of pits that are off the shelves, but not across a fork" {
  var dig = dig_of([[9, 1], [0, 0], [2, 8], [0, 0], [5, 5]])
  dig.set_aside(2)
  for (earlier, later) in [(4, 3), (3, 2), (1, 0), (1, 2)] {
    expect dig.pin(Pin { earlier, later })
  }

  expect not dig.is_dated()

  dig.unpin(Pin { earlier: 1, later: 2 })
  expect dig.pin(Pin { earlier: 2, later: 1 })
  expect dig.shelf_pins() == [Pin { earlier: 4, later: 0 }] and dig.is_dated()
}

test "no shelf sinks to get under a pit that's off the shelves" {
  var dig = dig_of([[9, 1], [7, 3], [5, 5], [2, 8], [0, 0]])
  expect dig.pin(Pin { earlier: 3, later: 0 }) and dig.pin(Pin { earlier: 1, later: 4 })
  expect shelf_ids(dig) == [0, 1, 2, 3] and dig.score() == 1000
}

test "a pinned pit that's off the shelves doesn't stop a new pin from turning them over" {
  var dig = dig_of([[9, 1], [7, 3], [5, 5], [2, 8], [0, 0]])
  expect dig.pin(Pin { earlier: 4, later: 0 }) and dig.pin(Pin { earlier: 1, later: 2 })
  expect shelf_ids(dig) == [3, 2, 1, 0] and dig.score() == 1000
}

// The rule for a new pin, worked out the slow way from the shelves alone.

// Each shelf in turn goes to the highest pit that needn't lie under any that's left.
fn sunk(shelves: [PitId], clues: [Pin]) -> List<PitId> {
  top = shelves.first_where(a => not shelves.any(b => slow_precedes(clues, a, b))) else return []
  [top] + sunk(shelves.filter(id => id != top), clues)
}

test "a new pin keeps the shelves either way up if it can, and else sinks only what it must" (
  seed: u32,
) {
  var rng = random.new(seed)
  var dig = dig_of(List.filled_by(8, _ => [Count(rng.below(3))]))
  for _ in 0..6 {
    shelves = shelf_ids(dig)
    _ = dig.pin(Pin { earlier: rng.below(8), later: rng.below(8) })
    kept = [shelves, shelves.reversed()].filter(order => sunk(order, dig.pins) == order)
    expect if kept.is_empty() {
      shelf_ids(dig) == sunk(shelves, dig.pins)
    } else {
      kept.has(shelf_ids(dig))
    }
  }
}

test "a pin to a pit that's off the shelves dates nothing" {
  var dig = dig_of([[9, 1], [0, 0], [5, 5]])
  expect dig.pin(Pin { earlier: 1, later: 0 })
  expect not dig.is_dated()
}

test "saved text that breaks a pin isn't read" {
  var dig = three_pits()
  expect dig.pin(Pin { earlier: 2, later: 0 })
  saved = json.encode(dig)
  expect json.try_decode<Dig>(saved) == dig
  expect json.try_decode<Dig>(saved.replace(`"earlier":2,"later":0`, `"earlier":0,"later":2`))
    is none
}

test "saved text in which two pits or two styles can't be told apart isn't read" {
  saved = json.encode(three_pits())
  expect json.try_decode<Dig>(saved.replace(`"id":1`, `"id":0`)) is none
  expect json.try_decode<Dig>(saved.replace(`"dotted"`, `"corded"`)) is none
}

test "a new pit doesn't inherit the pins or the name of another" {
  var dig = three_pits()
  expect dig.pin(Pin { earlier: 2, later: 0 })
  dig.add_pit()
  dig.remove_pit(0)
  dig.add_pit()
  expect dig.pins.is_empty() and shelf_ids(dig) == [1, 2]
  expect dig.pits.map(pit => pit.name) == ["Pit 1", "Pit 2", "Pit 4", "Pit 5"]
}

test "counts stay with their styles as others come and go" {
  var dig = three_pits()
  dig.add_style()
  dig.remove_style(:corded)
  expect dig.styles.map(style => style.name) == ["Punctate", "Style 3"]
  expect dig.pits.map(pit => pit.counts) == [[1, 0], [8, 0], [5, 0]]
}

// Each of the three in the middle fits as well in any of their places.
fn triplets() -> Dig { dig_of([[9, 1], [5, 5], [5, 5], [5, 5], [1, 9]]) }

test "neighbors that are set aside go back as they were, whichever goes first" {
  var dig = triplets()
  for id in each([1, 2, 3], [3, 2, 1], [2, 1, 3]) { dig.set_aside(id) }
  for id in each([1, 2, 3], [3, 2, 1], [3, 1, 2]) { dig.put_back(id) }
  expect shelf_ids(dig) == [0, 1, 2, 3, 4]
}

test "once the shelves have moved, a tie goes to the highest place" {
  var dig = triplets()
  dig.set_aside(2)
  if each(true, false) {
    dig = dig.arranged([4, 3, 1, 0])
  } else {
    expect dig.pin(Pin { earlier: 0, later: 4 })
  }

  dig.put_back(2)
  expect shelf_ids(dig) == [4, 2, 3, 1, 0]
}

test "a pit's old place stays between its old neighbors, though another comes back above them" {
  var dig = dig_of([[5, 5], [5, 5], [5, 5], [9, 1]])
  for id in [3, 1, 0] { dig.set_aside(id) }
  expect dig.pin(Pin { earlier: 0, later: 3 }) and dig.pin(Pin { earlier: 2, later: 3 })
  for id in [3, 0, 1] { dig.put_back(id) }
  expect shelf_ids(dig) == [3, 0, 1, 2]
}

test "a pit's old place outlasts the pit above it, and doesn't follow a new one with the same id" {
  var dig = triplets()
  dig.set_aside(3)
  dig.remove_pit(2)
  dig.add_pit()
  dig.set_count(2, :dotted, 9)
  dig.put_back(3)
  expect shelf_ids(dig) == [0, 1, 3, 4, 2]
}

test "a dig that was saved with no record of old places goes by its rows" {
  var dig = json.decode<Dig>(
    `{"styles":[{"ware":"corded","name":"A"}],"pins":[],"pits":[`
      + `{"id":0,"name":"X","counts":[1],"is_aside":false},`
      + `{"id":1,"name":"Y","counts":[1],"is_aside":true},`
      + `{"id":2,"name":"Z","counts":[1],"is_aside":false}]}`
  )
  expect shelf_ids(dig) == [0, 2]
  dig.put_back(1)
  expect shelf_ids(dig) == [0, 1, 2]
}

test "a pit that's put back obeys a chain through a pit that's off the shelves" {
  var dig = dig_of([[9, 1], [5, 5], [1, 9], [0, 0]])
  dig.set_aside(1)
  expect dig.pin(Pin { earlier: 2, later: 0 }) and dig.pin(Pin { earlier: 3, later: 2 })
  expect dig.pin(Pin { earlier: 1, later: 3 })
  dig.put_back(1)
  expect shelf_ids(dig) == [0, 2, 1]
}

test "a pit whose counts were cleared while it was set aside comes back just empty" {
  var dig = triplets()
  dig.set_aside(2)
  for style in copy dig.styles { dig.set_count(2, style.ware, 0) }
  dig.put_back(2)
  expect shelf_ids(dig) == [0, 1, 3, 4] and not dig.pits.any(pit => pit.is_aside)
}

// The rule for putting a pit back, worked out the slow way by trying every place.

fn slow_climb(dig: Dig, shelves: [PitId]) -> Int {
  rows = shelves.filter_map(id => dig.pit(id)).map(pit => pit.counts.map(count => Int(count)))
  var climbed = 0
  for style in 0..dig.styles.size {
    shares = [0] + rows.map(counts => counts[style] * 10_000 / counts.sum())
    for at in 1..shares.size { climbed += max(0, shares[at] - shares[at - 1]) }
  }

  climbed
}

// The shelves with this pit in each place that the pins allow and that climbs least, highest first.
fn best_orders(dig: Dig, id: PitId) -> List<List<PitId>> {
  others = shelf_ids(dig)
  allowed = List
    .filled_by(others.size + 1, at => others[..at] + [id] + others[at..])
    .filter(order => sunk(order, dig.pins) == order)
  least = allowed.map(order => slow_climb(dig, order)).min()
  allowed.filter(order => slow_climb(dig, order) == least)
}

fn keeps_sequence(now: [PitId], was: [PitId]) -> Bool {
  now.filter(id => was.has(id)) == was.filter(id => now.has(id))
}

test "a pit goes back to a best place, and to its old one if that's as good and no shelf has moved" (
  seed: u32,
) {
  // With so few sherds, places often tie.
  var rng = random.new(seed)
  var dig = dig_of(List.filled_by(7, _ => [Count(rng.below(2)), Count(rng.below(3))]))

  // The shelves as they were when each pit was set aside, until one of them moves.
  var left = Map<PitId, List<PitId>>()
  for _ in 0..60 {
    (before, pit) = (copy dig, copy dig.pits[rng.below(dig.pits.size)])
    var order = shelf_ids(dig)
    match rng.below(10) {
      0 => {
        if rng.below(2) == 0 { rng.shuffle(edit order) }
        dig = dig.arranged(order)
      }
      1 | 2 => _ = dig.pin(Pin { earlier: pit.id, later: rng.below(7) })
      3 => for pin in before.pins.filter(it => it.touches(pit.id)) { dig.unpin(pin) }
      else => if pit.is_shelved() {
        left[pit.id] = order
        dig.set_aside(pit.id)
      } else if pit.is_aside {
        dig.put_back(pit.id)
        best = best_orders(before, pit.id)
        expect best.has(shelf_ids(dig)) and dig.pins == before.pins
        expect dig.pits.all(it => it.counts == before.pit(it.id)?.counts)

        was = left.swap_remove(pit.id) else continue
        if order == was.filter(id => id != pit.id) and best.has(was) {
          expect shelf_ids(dig) == was
        }

        // If other pits have come and gone since, its old place may have become several.
        old_places = List
          .filled_by(order.size + 1, at => order[..at] + [pit.id] + order[at..])
          .filter(it => keeps_sequence(it, was))
        if not old_places.is_empty() and old_places.all(it => best.has(it)) {
          expect old_places.has(shelf_ids(dig))
        }
      }
    }

    if not keeps_sequence(shelf_ids(dig), shelf_ids(before)) { left.clear() }
    left.retain((_, was) => keeps_sequence(shelf_ids(dig), was))
  }
}
