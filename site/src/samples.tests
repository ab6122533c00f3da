import random
import ./rules/helpers { shelf_ids, sorted }
import ./rules/misfits

fn loose_names(dig: Dig) -> List<Text> {
  verdict = misfits.judge(misfits.find(dig.shelved(), dig.styles.size))
  expect verdict.may_be_chance.is_empty()
  verdict.loose.map(misfit => dig.name_of(misfit.id)).sorted()
}

test "just the pits that were invented as mixtures shake loose" {
  expect loose_names(sorted(Sample.six_pits.study().dig)).is_empty()
  expect loose_names(sorted(Sample.heron_fen.study().dig)) == ["Badger Sett"]
  expect loose_names(sorted(Sample.salt_road.study().dig)) == ["Robber Trench", "Surface Scatter"]
}

test "from any jumble, Heron Fen comes to the order that it was invented in" {
  dig = Sample.heron_fen.study().dig
  var order = shelf_ids(dig), rng = random.new(each(0..20))
  rng.shuffle(edit order)
  names = sorted(dig.arranged(order)).pits.map(pit => pit.name)
  invented: List<Text> = [
    "Alder Carr", "Hearth", "Old Ford", "Kiln", "Eel Trap", "Granary", "Long Ditch", "Badger Sett",
    "Well", "Threshold", "Orchard", "Sheepfold", "Causeway",
  ]
  expect names == invented or names.reversed() == invented
}
