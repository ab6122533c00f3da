// Which pits fit badly, and which one is being looked at.
import ./bench
import ./rules/finds { PitId }
import ./rules/misfits { Verdict }
import ./sorting

pub var inspected: PitId? = none

// In a jumble every pit fits badly, so none is judged until the sorting has done what it can.
pub live verdict = if sorting.is_settled {
  misfits.judge(misfits.find(bench.shelved, bench.dig.styles.size))
} else {
  Verdict {}
}

pub live loose = @verdict.loose
pub live may_be_chance = @verdict.may_be_chance

// Another tab may take the pit away while it's being looked at.
task lose_sight {
  run while @inspected is some(id) and not bench.order.has(id)

  look_away()
}

pub fn look_at(id: PitId) {
  bench.set_sorting(false)
  @inspected = id
}

pub fn look_away() { @inspected = none }

pub fn set_aside(id: PitId) {
  bench.set_aside(id, "You set {bench.dig.name_of(id)} aside")
  look_away()
}

pub fn put_back(id: PitId) { bench.put_back(id, "You put {bench.dig.name_of(id)} back") }
