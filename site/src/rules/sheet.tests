import random
import ./edits
import ./helpers { dig_of }

fn complaint(text: Str) -> Text {
  _ = read(text) catch problem { return problem.why }
  ""
}

test "cells pasted from a spreadsheet are read, and blanks are zero" {
  dig = read("\tPlain\tCord-marked\t\nWell\t\t 4\t\n\t\t\t\nKiln, north\t7\n")
  expect dig.styles
    == [Style { ware: :dotted, name: "Plain" }, Style { ware: :corded, name: "Cord-marked" }]
  expect dig.pits == [
    Pit { id: 0, name: "Well", counts: [0, 4] },
    Pit { id: 1, name: "Kiln, north", counts: [7, 0] },
  ]
}

test "a mistake gets a sentence that says what's wrong" {
  expect complaint(each("", "Pit,A,B", "Pit\nWell")).starts_with("A table needs a row")
  expect complaint("Pit,A,a\nWell,1,2") == "Two styles can't both be called a."
  expect complaint("Pit,A\nWell,1\nWell,2") == "Two pits can't both be called Well."
  expect complaint("Pit,A\n,1") == "Every pit needs a name."
  expect complaint("Pit,A\nWell,1,2") == "Well has more counts than there are styles."
  expect complaint("Pit,A\n\"Well,1") == "On line 2, a quote isn't closed."
  expect complaint("Pit{",A".repeat(13)}\nWell,1") == "There's room for 12 styles, and this has 13."
  expect complaint("Pit,A{"\nWell,1".repeat(61)}") == "There's room for 60 pits, and this has 61."
}

test "any table that has lost its headings is refused for that" (seed: u32) {
  var rng = random.new(seed), lines = List<Text>()
  cells: List<Text> = ["", "0", "7", " 7", "12", "999999"]
  (separator, width) = ([",", ";", "\t"][rng.below(3)], 1 + rng.below(13))
  for row in 0..[1, 2, 5, 62][rng.below(4)] {
    name: Text = ["Pit {row}", "{row}", "Pits"][rng.below(3)]
    lines.push(([name] + List.filled_by(width, _ => cells[rng.below(cells.size)])).join(separator))
  }

  expect complaint(lines.join("\n")).contains("Styles that are numbered need “Pit” in the corner.")
}

test "a first row is headings if its corner is blank or Pit, or any of its names isn't a count" {
  expect read("{each("", "Pit", "PIT", " pit ", "\u{feff}Pit")},1,2\nN,9,1").styles
      .map(it => it.name)
    == ["1", "2"]
  expect read("Trench,1,{each("2a", "2.5", "-2", "1000000")}\nN,9,1").pits.size == 1
}

test "totals aren't taken for finds" {
  expect complaint("Pit,A,Total\nWell,1,1")
    == "Leave out the totals, or they'd be taken for a style."
  expect complaint("Pit,A\nWell,1\nTOTALS,1")
    == "Leave out the totals, or they'd be taken for a pit."
}

test "pits below the divider are set aside or empty, however a spreadsheet has saved it" {
  text = "Pit,A,B\nN,9,1\nNot in the order{each("", ",,")}\nM,5,5\nE,0,0\nF"
  expect read(text.replace(",", each(",", ";", "\t"))).pits.map(pit => (pit.name, pit.is_aside))
    == [("N", false), ("M", true), ("E", false), ("F", false)]
}

test "the divider isn't a pit, unless it has counts" {
  expect read("Pit,A\nNot in the order,{each(0, 3)}\nN,9").pits.map(pit => (pit.name, pit.is_aside))
    == [("Not in the order", false), ("N", false)]
  expect complaint("Pit,A\nNot in the order").starts_with("A table needs a row")
  expect complaint("Pit,A\nNot in the order{"\nWell,1".repeat(61)}")
    == "There's room for 60 pits, and this has 61."
}

test "a count is never guessed at" {
  cell = each("-1", "2.5", "lots", "1000000")
  expect complaint("Pit,A\nWell,{cell}").starts_with("Well has “{cell}” for A.")
}

test "a name that looks like a formula is disarmed, and comes back as it was" {
  dig = read("Pit,A\n=1+1,3")
  expect write(dig) == "Pit,A\r\n\"'=1+1\",\"3\"\r\n"
  expect read(write(dig)) == dig and read("\u{feff}{write(dig)}") == dig
}

// A download moves the empty pits to the end, and an import numbers the pits by their rows.
fn with_empty_pits_last(dig: Dig) -> Dig {
  pits = dig.pits.sorted_by(pit => pit.total() == 0)
  Dig(dig.styles, List.filled_by(pits.size, id => Pit { ..pits[id], id }))
}

test "what's written reads back" (first: (Count, Count), others: List<(Count, Count)>) {
  rows = [first] + others[..min(others.size, max_pits - 1)]
  dig = dig_of(rows.map(((a, b)) => [a, b]))
  expect read(write(dig)) == with_empty_pits_last(dig)
}

test "a download reads back, though its names have bars in them" {
  dig = read("Pit\tRed | slipped | fine\nTrench 1\t3")
  renamed = Dig(dig.styles, [Pit { ..dig.pits[0], name: "Trench 1 | fill" }])
  expect read(write(renamed)) == renamed
}

test "a comma in someone else's first heading isn't taken for the separator" {
  expect read("Pit, trench;Plain;Glazed\nWell;1;2").pits[0].counts == [1, 2]
}

const name_parts: List<Text> = [
  "Total", "s", "Pit", "é", "1", " ", ",", ";", "|", "|", "|", "\t", "\n", "\"", "'", "=", "-", "@",
]

fn odd_name(edit rng: random.Rng) -> Text {
  parts = List.filled_by(1 + rng.below(4), _ => name_parts[rng.below(name_parts.size)])
  unicode.trim(parts.join(""))
}

test "any names that the table takes come back from a download" (seed: u32) {
  var rng = random.new(seed)
  for _ in 0..20 {
    styles = Ware.all[..1 + rng.below(2)].map(ware => Style { ware, name: odd_name(edit rng) })
    pits = List.filled_by(1 + rng.below(2), id => Pit {
      id,
      name: odd_name(edit rng),
      counts: styles.map(_ => Count(rng.below(3))),
    })

    dig = Dig(styles, pits)
    if edits.problem_with(dig, dig_of([])) is none {
      expect read("\u{feff}{write(dig)}") == with_empty_pits_last(dig)
    }
  }
}

fn finds_in(pits: [Pit]) -> List<(Text, List<Count>)> { pits.map(pit => (pit.name, pit.counts)) }

test "a download comes back with the same finds, and the same shelves in the same order" (
  seed: u32,
) {
  var rng = random.new(seed)
  size = [1, 2, 5, max_pits][rng.below(4)]
  var dig = dig_of(List.filled_by(size, _ => [Count(rng.below(2)), Count(rng.below(3))]))
  dig.rename_pit(rng.below(size), "Not in the order")
  for _ in 0..rng.below(size + 1) { dig.set_aside(rng.below(size)) }
  var order = dig.shelved().map(pit => pit.id)
  rng.shuffle(edit order)
  dig = dig.arranged(order)

  back = read(write(dig))
  expect back.styles == dig.styles and finds_in(back.pits).sorted() == finds_in(dig.pits).sorted()
  expect finds_in(back.shelved()) == finds_in(dig.shelved())

  // No other pit comes before a shelf, and one with no sherds is just empty.
  expect back.pits[..order.size] == back.shelved()
  expect back.pits[order.size..].all(pit => pit.is_aside == (pit.total() > 0))
}
