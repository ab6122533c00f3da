import ./finds { Count, max_pits }
import ./helpers { dig_of, shelf_ids, sorted }

type Few = Int where 0 <= it <= 5

fn random_dig(seed: u32, pit_count: Size) -> Dig {
  var rng = random.new(seed)
  dig_of(List.filled_by(pit_count, _ => List.filled_by(4, _ => Count(rng.below(30)))))
}

fn every_order(ids: [PitId]) -> List<List<PitId>> {
  if ids.is_empty() { return [[]] }
  ids.flat_map(first => every_order(ids.filter(id => id != first)).map(rest => [first] + rest))
}

test "it lifts one pit where that's enough" {
  proposal = propose(dig_of([[9, 1], [2, 8], [5, 5]]))
  expect proposal == Proposal { order: [1, 2, 0], change: :lifted(0) }
}

test "there's nothing to propose for two pits or fewer" {
  expect propose(random_dig(1, each(0, 1, 2))) is none
}

test "a stack that's upside down but for one pinned pair is put right" {
  var dig = dig_of(List.filled_by(8, at => [Count(1 + at), Count(9 - at)]))
  dig = dig.arranged([0, 1, 2, 4, 3, 5, 6, 7])
  expect dig.pin(Pin { earlier: 3, later: 4 })
  expect shelf_ids(sorted(dig)) == [7, 6, 5, 4, 3, 2, 1, 0]
}

test "on five pits, it does as well as trying every order" (seed: u32, pairs: List<(Few, Few)>) {
  var dig = random_dig(seed, 6)
  for (earlier, later) in pairs { _ = dig.pin(Pin { earlier, later }) }
  dig.set_aside(2)
  best = every_order(shelf_ids(dig)).map(order => dig.arranged(order).climb()).min()
  expect sorted(dig).climb() == best
  expect least_climb(dig) == best
}

// It has a few pins, and two of its pits are set aside.
fn pinned_dig(seed: u32, shelf_count: Size) -> Dig {
  var dig = random_dig(seed, shelf_count + 2), rng = random.new(Int(seed) + 1)
  for _ in 0..rng.below(dig.pits.size) {
    _ = dig.pin(Pin { earlier: rng.below(dig.pits.size), later: rng.below(dig.pits.size) })
  }

  for id in [0, 1] { dig.set_aside(id) }
  dig
}

// The least climb of any order that the pins allow. It tries them all, but of those that begin with
// the same pits and have the same lowest shelf, it goes on with only the best.
fn least_climb(dig: Dig) -> Int {
  var beginnings = Map<(Int, List<Int>), Int>()
  beginnings[(0, List.filled(dig.styles.size, 0))] = 0
  for _ in dig.pits {
    var longer = Map<(Int, List<Int>), Int>()
    for pit in dig.pits {
      shares = List.filled_by(dig.styles.size, style => Int(pit.share(style)))
      above = dig.pins.filter(pin => pin.earlier == pit.id).sum(pin => 1 << pin.later)
      for (placed, lowest), climbed in beginnings {
        if placed & (1 << pit.id) != 0 or placed & above != above { continue }
        next = if pit.is_shelved() { shares } else { lowest }
        var total = climbed
        for style, share in next { total += max(0, share - lowest[style]) }
        edit best = longer.get_or_insert((placed | (1 << pit.id), next), total)
        best = min(best, total)
      }
    }

    beginnings = longer
  }

  beginnings.values().min() else panic("a dig's pins allow some order")
}

// The search may miss, so these tables are fixed, and a weaker search shows as more misses.
test "on 6 to 12 pits, it finds the best order 99 times in 100, and is never over 1% off" {
  set_time_limit(120s)
  var misses = 0
  for seed in 0..280 {
    dig = pinned_dig(u32(seed / 7), Size(6 + seed % 7))
    (found, best) = (sorted(dig).climb(), least_climb(dig))
    expect best <= found <= best + best / 100
    if found > best { misses += 1 }
  }

  expect misses <= 2
}

test "once it has settled, no run of pits can be moved or turned over to advantage" (seed: u32) {
  set_time_limit(120s)
  dig = sorted(pinned_dig(seed, Size(3 + seed % 16)))
  (order, climb) = (shelf_ids(dig), dig.climb())
  for start in 0..order.size {
    for end in start + 1..=order.size {
      (run, others) = (order[start..end], order[..start] + order[end..])
      for to in 0..=others.size {
        for moved in [
          others[..to] + run + others[to..],
          others[..to] + run.reversed() + others[to..],
        ] {
          if dig.pin_against(moved) is none { expect dig.arranged(moved).climb() >= climb }
        }
      }
    }
  }
}

// Each style rises and fades in its turn, so the order of the ids fits perfectly.
fn spindles(seed: u32, pit_count: Size, style_count: Size) -> Dig {
  var rng = random.new(seed)
  times = List.filled_by(pit_count, _ => Int(rng.below(100 * (style_count - 2)))).sorted()

  // A pit holds what was made in its 200 years, and each style is made for 100.
  dig_of(
    times.map(
      from => List.filled_by(
        style_count,
        style => Count(max(0, min(from + 200, 100 * (style + 1)) - max(from, 100 * style))),
      )
    )
  )
}

fn jumbled(dig: Dig, seed: u32) -> Dig {
  var order = shelf_ids(dig), rng = random.new(seed)
  rng.shuffle(edit order)
  dig.arranged(order)
}

test "it finds perfect spindles again after a jumble, even in the largest table" {
  set_time_limit(120s)
  (pit_count, seed) = (Size(each(10, 16, 32, max_pits)), u32(each(0..3)))
  var dig = jumbled(spindles(seed, pit_count, 12), seed)
  expect dig.score() < 1000 and sorted(dig).score() == 1000

  // One true clue is enough to put them the right way up.
  expect dig.pin(Pin { earlier: pit_count / 4, later: pit_count * 3 / 4 })
  settled = sorted(dig)
  expect settled.score() == 1000
  expect shelf_ids(settled).filter(id => id == 0 or id == pit_count - 1) == [pit_count - 1, 0]
}
