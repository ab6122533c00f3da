import ./finds { Style }

test "a dig that was saved with its totals can be edited, and rid of them one at a time" {
  dig = Dig([Style { ware: :corded, name: "Total" }], [Pit { id: 0, name: "Total", counts: [1] }])
  change: Edit = each(:add_pit, :remove_pit(0), :rename_style(:corded, "Plain"))
  expect problem_with(change.applied_to(dig), dig) is none
}
