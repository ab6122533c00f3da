test "every ware's count survives the trip through a row" {
  styles = Ware.all.reversed().map(ware => Style { ware, name: ware.label })
  pit = Pit { id: 3, name: "Well", counts: List.filled_by(styles.size, at => Count(at + 1)) }

  row = Row(pit, styles)
  expect row.corrections(["name"]) == [:name(3, "Well")]
  for at, style in styles {
    expect row.corrections([field_of(style.ware)]) == [:count(3, style.ware, pit.counts[at])]
  }
}
