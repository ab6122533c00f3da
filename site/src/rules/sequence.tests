import ./helpers { dig_of }
import ./pins { Pin }
import ./sheet

fn lines_of(dig: Dig) -> List<Text> {
  write("Fen", dig, Verdict {}, true).lines().map(line => "{line}")
}

test "the shelves are numbered from the bottom up, and the other pits and the pins follow" {
  var dig = dig_of([[0, 0], [90, 10], [50, 50], [50, 50], [10, 90], [30, 70]])
  expect dig.pin(Pin { earlier: 5, later: 0 }) and dig.pin(Pin { earlier: 4, later: 1 })
  dig.set_aside(5)
  expect write("Fen", dig, Verdict {}, true) == """
    Fen, from oldest to youngest
    Fit: 100.0%
    1. Pit 4
    2. Pit 3 (could swap with Pit 2)
    3. Pit 2
    4. Pit 1
    Not in the order: Pit 0
    Not in the order: Pit 5
    Pinned: Pit 5 before Pit 0
    Pinned: Pit 4 before Pit 1

    """
}

test "the heading calls neither end older until pins link two pits on the shelves" {
  var dig = dig_of([[9, 1], [0, 0], [1, 9]])
  expect lines_of(dig)[0] == "Fen, in order, with neither end dated"
  expect dig.pin(Pin { earlier: 2, later: 1 })
  expect lines_of(dig)[0] == "Fen, in order, with neither end dated"
  expect dig.pin(Pin { earlier: 1, later: 0 })
  expect lines_of(dig)[0] == "Fen, from oldest to youngest"
}

test "a line break in an imported name becomes a space, wherever the name is written" {
  gap = each("\n", "\r\n", "\r", "\n\n", "\u{b}", "\u{85}", "\u{2028}")
  var dig = sheet.read("Pit,A\n\"Well{gap}2. Kiln\",5\nN,5\n\"Old{gap}Ford\",0")
  expect dig.pin(Pin { earlier: 2, later: 0 })
  expect lines_of(dig)[2..] == [
    "1. N (could swap with Well 2. Kiln)",
    "2. Well 2. Kiln",
    "Not in the order: Old Ford",
    "Pinned: Old Ford before Well 2. Kiln",
  ]
}

test "any other name is written as it was typed" {
  name = each("Étang", "E\u{301}tang", "=A1", "a  \"b\",\tc; (d)", "井戸 🏺")
  var dig = dig_of([[1]])
  dig.rename_pit(0, name)
  expect lines_of(dig)[2..] == ["1. {name}"]
}
