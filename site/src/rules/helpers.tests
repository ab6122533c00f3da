import ./dig { Dig }
import ./finds { Count, Pit, PitId, Style, Ware }
import ./pins { Pin }
import ./search

// Each pit's id is its place among the rows.
pub fn dig_of(rows: [List<Count>]) -> Dig {
  wares = Ware.all[..rows.first()?.size else 0]
  pits = List.filled_by(rows.size, id => Pit { id, name: "Pit {id}", counts: rows[id] })
  Dig(wares.map(ware => Style { ware, name: ware.label }), pits)
}

pub fn shelf_ids(dig: Dig) -> List<PitId> { dig.shelved().map(pit => pit.id) }

// Sorts to the end. The dig has to keep every move that the search proposes, just as it's proposed.
pub fn sorted(take dig: Dig) -> Dig {
  while search.propose(dig) is some(proposal) {
    expect dig.improve(proposal.order)
    expect shelf_ids(dig) == proposal.order
  }

  dig
}

// The most hundredths of a point that aren't over 150 divided by the root of the total.
pub fn slow_margin(pit: Pit) -> Int {
  total = pit.counts.sum(count => Int(count))
  var hundredths = 0
  for step in [10_000, 1000, 100, 10, 1] {
    while (hundredths + step).pow(2) * total <= 15_000 * 15_000 { hundredths += step }
  }

  hundredths
}

// Whether a chain of pins puts `a` before `b`.
pub fn slow_precedes(pins: [Pin], a: PitId, b: PitId) -> Bool {
  pins.any(pin => pin.earlier == a and (pin.later == b or slow_precedes(pins, pin.later, b)))
}
