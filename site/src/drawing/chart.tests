import ../rules/helpers { dig_of }

// The peaks are 100% and 10%, and the second gets the room of 40%. That's 4 pixels for each 1%.
fn two_columns() -> Chart { Chart(dig_of([[5, 0], [9, 1]]).pits, 2, 560.0 / 0.95) }

test "the columns share the width by their peaks" {
  columns = two_columns().columns.map(it => point(it.center, it.width))
  expect columns == ["207.4,414.7", "502.1,174.7"]
}

test "an outline passes through both ends of each shelf's row" {
  right = "M20.0,0.0 V21.0 C20.0,35.0 30.0,49.0 40.0,63.0 C50.0,77.0 100.0,91.0 100.0,105.0"
  left = "V105.0 C-100.0,91.0 -50.0,77.0 -40.0,63.0 C-30.0,49.0 -20.0,35.0 -20.0,21.0 V0 Z"
  expect two_columns().outline([1000, 2000, 5000]) == "{right} L100.0,126.0 -100.0,126.0 {left}"
  expect two_columns().outline([]) == ""
}
