import ./dig { Dig }
import ./finds { Count, Pit, PitId, Style, Ware }

// Each pit's id is its place among the rows.
pub fn dig_of(rows: [List<Count>]) -> Dig {
  wares = Ware.all[..rows.first()?.size else 0]
  pits = List.filled_by(rows.size, id => Pit { id, name: "Pit {id}", counts: rows[id] })
  Dig(wares.map(ware => Style { ware, name: ware.label }), pits)
}

pub fn shelf_ids(dig: Dig) -> List<PitId> { dig.shelved().map(pit => pit.id) }
