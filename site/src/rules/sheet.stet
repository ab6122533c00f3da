// Reads and writes a table as a spreadsheet has it, with a row for each pit and a column for each
// style.
import csv
import unicode
import ./dig { Dig }
import ./finds { Count, Pit, PitId, Style, Ware, max_pits, naming_problem }

pub data Unreadable { why: Text }

// The heading over the pits' names in a download.
const corner = "Pit"

// Alone in its row, this comes between the shelves and the pits that are off them.
const divider = "Not in the order"

// The cells may be separated by commas, semicolons or tabs.
pub fn read(text: Str) -> Dig {
  separator: csv.Separator = if is_download(text) { ',' } else { csv.guess_separator(text) }
  raw = csv.rows(csv.repair(text, separator), separator) catch problem {
    fail Unreadable { why: "On line {problem.line}, {problem.kind.message()}." }
  }

  rows = raw.map(row => tidy(row)).filter(row => not row.is_empty())
  if rows.first() is some(first) and looks_like_pit(first) {
    fail Unreadable {
      why: "A table needs a row of style names first. Styles that are numbered need “{corner}” in the corner.",
    }
  }

  pit_count = rows.count(row => not is_divider(row)) - 1
  if pit_count < 1 or rows[0].size < 2 {
    fail Unreadable { why: "A table needs a row of style names, and then a row for each pit." }
  }

  if pit_count > max_pits {
    fail Unreadable { why: "There's room for {max_pits} pits, and this has {pit_count}." }
  }

  styles = read_styles(rows[0][1..])
  pits = read_pits(rows[1..], styles)
  check_names(pits.map(pit => pit.name), "pit")
  Dig(styles, pits)
}

// Odd names can mislead a guess at the separator. No name starts with a space, so a heading such
// as "Pit, trench" is someone else's.
fn is_download(text: Str) -> Bool {
  unicode.trim(text).strip_prefix("{corner},") is some(rest) and not rest.starts_with(" ")
}

// Spreadsheets pad their rows with empty cells, which are dropped.
fn tidy(row: [Text]) -> List<Text> {
  var cells = row.map(cell => csv.unescape_formula(unicode.trim(cell)))
  while cells.last() == "" { _ = cells.pop() }
  cells
}

// Taking such a row for the headings would lose the pit.
fn looks_like_pit(row: [Text]) -> Bool {
  not (row[0].is_empty() or row[0].equals_no_case_ascii(corner))
    and row[1..].all(cell => cell.is_empty() or read_count(cell) is not none)
}

fn check_names(names: [Text], noun: Str) {
  if naming_problem(names, noun) is some(why) { fail Unreadable { why } }
}

// A style that's named after a ware is drawn as that ware, and the others take what's left.
fn read_styles(names: [Text]) -> List<Style> {
  if names.size > Ware.all.size {
    fail Unreadable { why: "There's room for {Ware.all.size} styles, and this has {names.size}." }
  }

  check_names(names, "style")
  var styles = List<Style>(), spare = Ware.all.filter(ware => not names.has(ware.label))
  for name in names {
    ware = Ware.all.first_where(known => known.label == name) else spare.remove(0)
    styles.push(Style { ware, name })
  }

  styles
}

fn is_divider(row: [Text]) -> Bool { row.size == 1 and row[0] == divider }

// Below the divider, a pit is set aside unless it's just empty.
fn read_pits(rows: [List<Text>], styles: [Style]) -> List<Pit> {
  var pits = List<Pit>(), is_below_divider = false
  for row in rows {
    if is_divider(row) {
      is_below_divider = true
      continue
    }

    pit = read_pit(pits.size, row, styles)
    pits.push(Pit { ..pit, is_aside: is_below_divider and pit.total() > 0 })
  }

  pits
}

// A cell that's blank means that none were found.
fn read_pit(id: PitId, row: [Text], styles: [Style]) -> Pit {
  name = row[0]
  if row.size - 1 > styles.size {
    fail Unreadable { why: "{name} has more counts than there are styles." }
  }

  var counts = List.filled(styles.size, Count(0))
  for at, cell in row[1..] {
    if cell.is_empty() { continue }
    counts[at] = read_count(cell) else fail Unreadable {
      why: "{name} has “{cell}” for {styles[at].name}. A count is plain digits, from 0 to 999999.",
    }
  }

  Pit { id, name, counts }
}

fn read_count(cell: Str) -> Count? { Count.of(try cell.to_int()) }

// The pits are written from the top shelf down, and then come any that are off the shelves.
pub fn write(dig: Dig) -> Text {
  var out = csv.Writer.for_people(',')
  out.write_cell(corner)
  for style in dig.styles { out.write_cell(style.name) }
  out.end_row()
  for pit in dig.shelved() { write_pit(edit out, pit) }
  others = dig.unshelved()
  if not others.is_empty() { out.write_row([divider]) }
  for pit in others { write_pit(edit out, pit) }
  out.take_text()
}

fn write_pit(edit out: csv.Writer, pit: Pit) {
  out.write_cell(pit.name)
  for count in pit.counts { out.write_cell("{count}") }
  out.end_row()
}
