import ../rules/finds { Ware }

test "every ware's count survives the trip through a row" {
  styles = Ware.all.reversed().map(ware => Style { ware, name: ware.label })
  pit = Pit {
    id: 3,
    name: "Well",
    counts: List.filled_by(styles.size, at => Count(at + 1)),
    is_aside: true,
  }

  expect Row(pit, styles).pit(styles) == pit
}
