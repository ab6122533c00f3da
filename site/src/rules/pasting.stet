// Her spreadsheet's rows stay as they were while the page's get sorted, so they're known by name.
import unicode

// A pasted row's first cell lies on a pit's name.
fn key_of(row: [Text]) -> Text { unicode.name_key(row[0]) }

// If the pasted rows have just the names of the pits that they cover, this puts each row over its
// own pit, and spells the name as that pit does.
pub fn match_by_name(pasted: [List<Text>], covered: [Text]) -> List<List<Text>>? {
  require pasted.all(row => not row.is_empty())
  claim (result is not none)
    == is_permutation(pasted.map(row => key_of(row)), covered.map(name => unicode.name_key(name)))

  // No pit is renamed, or is given the counts that came with another name.
  claim if result is some(rows) {
    rows.size == covered.size and every at, name in covered {
      any row in pasted {
        key_of(row) == unicode.name_key(name) and rows[at] == [name] + row[1..]
      }
    }
  }

  if pasted.map(row => key_of(row)).sorted() != covered.map(unicode.name_key).sorted() {
    return none
  }

  var matched = List<List<Text>>()
  for name in covered {
    row = try pasted.first_where(it => key_of(it) == unicode.name_key(name))
    matched.push([name] + row[1..])
  }

  matched
}
