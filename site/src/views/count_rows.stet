// A pit as the editable grid needs it.
import fields
import unicode
import ../rules/edits { Correction }
import ../rules/finds { Count, Pit, PitId, Style, Ware }

// The grid's columns have to be fields, so there's one named after each ware. A blank means none.
pub data Tally {
  corded: Count?,
  dotted: Count?,
  zigzag: Count?,
  banded: Count?,
  lattice: Count?,
  combed: Count?,
  ringed: Count?,
  checked: Count?,
  fluted: Count?,
  scaled: Count?,
  toothed: Count?,
  stepped: Count?,
}

pub Tally is fields.Fields

pub data Row { id: PitId, name: Text, tally: Tally, total: Int }
pub Row is fields.Fields

pub fn field_of(ware: Ware) -> Text { "tally.{ware.name}" }

pub fn Row.new(pit: Pit, styles: [Style]) -> Row {
  var cells = Map<Text, Text>()
  for at, style in styles { cells[style.ware.name] = "{pit.counts[at]}" }
  tally = fields.read<Tally>(cells) else panic("a count always fits its field")
  Row { id: pit.id, name: pit.name, tally, total: pit.total() }
}

// What this row has in the fields that were edited.
pub fn Row.corrections(self, edited: [Text]) -> List<Correction> {
  var found = List<Correction>()
  if edited.has("name") { found.push(:name(@id, unicode.trim(@name))) }
  for ware in Ware.all {
    if edited.has(field_of(ware)) { found.push(:count(@id, ware, @tally.count_of(ware))) }
  }

  found
}

fn Tally.count_of(self, ware: Ware) -> Count {
  cell = fields.values(self).first_where(it => it.name == ware.name) else return 0
  if cell.value is :int(count) { Count(count) } else { 0 }
}
