import random
import ./finds { Style }
import ./helpers { dig_of }
import ./sheet

const names_of_totals: List<Text> = ["Total", "Totals", "Sum", "Subtotal", "Grand Total"]

test "a dig that was saved with its totals can be edited, and rid of them one at a time" {
  name = names_of_totals[each(0..5)]
  dig = Dig([Style { ware: :corded, name }], [Pit { id: 0, name, counts: [1] }])
  change: Edit = each(:add_pit, :remove_pit(0), :rename_style(:corded, "Plain"))
  expect problem_with(change.applied_to(dig), dig) is none
}

test "the table and an import refuse every name for totals, in any capitals" (seed: u32) {
  var rng = random.new(seed), name = ""
  for letter in names_of_totals[rng.below(names_of_totals.size)].chars {
    name.add(if rng.below(2) == 0 { "{letter}".upper_ascii() } else { "{letter}".lower_ascii() })
  }

  dig = dig_of([[9, 1], [2, 8]])
  changes: List<Edit> = [:correct([:name(1, name)]), :rename_style(:dotted, name)]
  for change in changes {
    changed = change.applied_to(dig)
    why = problem_with(changed, dig) else ""
    expect why.starts_with("Leave out the totals")
    expect sheet.read(sheet.write(changed)) fails sheet.Unreadable { why }
  }
}

test "a name can't pass to another pit, even one that's free once the edit is made" {
  dig = dig_of([[9, 1], [2, 8]])
  swap: Edit = :correct([:name(0, "PIT 1"), :name(1, each("Pit 0", "Well", "", "Total"))])
  expect (problem_with(swap.applied_to(dig), dig) else "").starts_with(
    "Another pit is called PIT 1."
  )
}

test "a pit can change its own capitals, and two that were saved with one name can be told apart" {
  dig = dig_of([[9, 1], [2, 8]])
  expect problem_with(Edit.correct([:name(0, "PIT 0")]).applied_to(dig), dig) is none
  twins = Edit.correct([:name(1, "pit 0")]).applied_to(dig)
  expect problem_with(twins, dig) == "Two pits can't both be called pit 0."
  expect problem_with(dig, twins) is none
}
