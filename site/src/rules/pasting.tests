import extra/data_table/clipboard_text

expect match_by_name([["o", "1", "2"], [" N "]], ["N", "O"]) == [["N"], ["O", "1", "2"]]
expect match_by_name([["N", "1"], ["N", "2"]], ["N", "O"]) is none
expect match_by_name([["N", "1"], ["O", "2"]], ["N"]) is none

type Piece = letter | digit | space | tab | line_break | quote | apostrophe | equals | minus

test "a matched row reaches the grid as it is, whatever is in its name" (pieces: List<Piece>) {
  name = pieces.map(piece => ["a", "1", " ", "\t", "\n", "\"", "'", "=", "-"][Int(piece)]).join("")
  rows: List<List<Text>> = [[name, "1", ""], [name], ["Well", "2"]]
  expect clipboard_text.read(clipboard_text.write(rows)) == rows
}

test "no row on the clipboard is without a first cell" (text: Text) {
  expect clipboard_text.read(text).all(row => not row.is_empty())
}
