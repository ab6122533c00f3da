// Which pits have shaken loose, and which one is being looked at.
import ./bench
import ./rules/finds { PitId }
import ./rules/misfits { Misfit }
import ./sorting

pub var inspected: PitId? = none

// In a jumble every pit fits badly, so none comes loose until the sorting has done what it can.
pub live loose: List<Misfit> = if sorting.is_settled {
  misfits.find(bench.shelved, bench.dig.styles.size)
} else {
  []
}

// Another tab may take the pit away while it's being looked at.
task lose_sight {
  run while @inspected is some(id) and not bench.order.has(id)

  look_away()
}

pub fn look_at(id: PitId) {
  bench.set_sorting(false)
  @inspected = id
}

pub fn look_away() { @inspected = none }

pub fn set_aside(id: PitId) {
  bench.set_aside(id, "You set {bench.dig.name_of(id)} aside")
  look_away()
}

pub fn put_back(id: PitId) { bench.put_back(id, "You put {bench.dig.name_of(id)} back") }
