// A pit as the editable grid needs it.
import fields
import unicode
import ../rules/finds { Count, Pit, PitId, Style }

// The grid's columns have to be fields, so there's one named after each ware. A blank means none.
pub data Tally {
  corded: Count?,
  dotted: Count?,
  zigzag: Count?,
  banded: Count?,
  lattice: Count?,
  combed: Count?,
  ringed: Count?,
  checked: Count?,
  fluted: Count?,
  scaled: Count?,
  toothed: Count?,
  stepped: Count?,
}

pub Tally is fields.Fields

pub data Row { id: PitId, name: Text, tally: Tally, total: Int, is_aside: Bool }
pub Row is fields.Fields

pub fn field_of(style: Style) -> Text { "tally.{style.ware.name}" }

pub fn Row.new(pit: Pit, styles: [Style]) -> Row {
  var cells = Map<Text, Text>()
  for at, style in styles { cells[style.ware.name] = "{pit.counts[at]}" }
  tally = fields.read<Tally>(cells) else panic("a count always fits its field")
  Row { id: pit.id, name: pit.name, tally, total: pit.total(), is_aside: pit.is_aside }
}

pub fn Row.pit(self, styles: [Style]) -> Pit {
  var counts = List.filled(styles.size, Count(0))
  for cell in fields.values(@tally) {
    at = styles.find_where(style => style.ware.name == cell.name) else continue
    if cell.value is :int(count) { counts[at] = Count(count) }
  }

  Pit { id: @id, name: unicode.trim(@name), counts, is_aside: @is_aside }
}
