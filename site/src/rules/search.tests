import ./finds { Count }
import ./helpers { dig_of, shelf_ids, sorted }

type Few = Int where 0 <= it <= 5

fn random_dig(seed: u32, pit_count: Size) -> Dig {
  var rng = random.new(seed)
  dig_of(List.filled_by(pit_count, _ => List.filled_by(4, _ => Count(rng.below(30)))))
}

fn every_order(ids: [PitId]) -> List<List<PitId>> {
  if ids.is_empty() { return [[]] }
  ids.flat_map(first => every_order(ids.filter(id => id != first)).map(rest => [first] + rest))
}

test "it lifts one pit where that's enough" {
  proposal = propose(dig_of([[9, 1], [2, 8], [5, 5]]))
  expect proposal == Proposal { order: [1, 2, 0], change: :lifted(0) }
}

test "there's nothing to propose for two pits or fewer" {
  expect propose(random_dig(1, each(0, 1, 2))) is none
}

test "a stack that's upside down but for one pinned pair is put right" {
  var dig = dig_of(List.filled_by(8, at => [Count(1 + at), Count(9 - at)]))
  dig = dig.arranged([0, 1, 2, 4, 3, 5, 6, 7])
  expect dig.pin(Pin { earlier: 3, later: 4 })
  expect shelf_ids(sorted(dig)) == [7, 6, 5, 4, 3, 2, 1, 0]
}

test "on five pits, it does as well as trying every order" (seed: u32, pairs: List<(Few, Few)>) {
  var dig = random_dig(seed, 6)
  for (earlier, later) in pairs { _ = dig.pin(Pin { earlier, later }) }
  dig.set_aside(2, true)
  best = every_order(shelf_ids(dig)).map(order => dig.arranged(order).climb()).min()
  expect sorted(dig).climb() == best
}
