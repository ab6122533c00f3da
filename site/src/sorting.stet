// The ways in which the shelves get reordered.
import random
import extra/sortable
import widgets/toasts
import ./bench { Outcome }
import ./rules/finds { PitId }
import ./rules/search { Change }

// This leaves time for a shelf to slide to its new place.
const pause = 850ms

live proposal = search.propose(bench.dig)
pub live is_settled = @proposal is none

task keep_sorting {
  run while bench.is_sorting

  claim never uses bench.save except [bench.improve]

  // allow(stops-itself): A move that finds another tab's change is meant to stop the sorting.
  while make_one_move() { await sleep(pause) }
  bench.set_sorting(false)
}

// Returns false if no move was made.
pub fn make_one_move() -> ignorable Bool {
  claim never uses bench.save except [bench.improve]

  next = @proposal else return false
  bench.improve(next.order, describe(next.change)).is_made
}

fn describe(change: Change) -> Text {
  match change {
    :lifted(id) => "Moved {bench.dig.name_of(id)}"
    :shifted(count) => "Moved a run of {count} pits"
    :turned(count) => "Turned over a run of {count} pits"
    :rebuilt => "Restacked from a fresh start"
  }
}

pub fn jumble() {
  var rng = random.new(Random.bytes(8).load_le64(0)), order = copy bench.order
  rng.shuffle(edit order)
  bench.arrange(order, "You jumbled the shelves")
}

pub fn turn_over() {
  bench.arrange(bench.order.reversed(), "You turned the stack over")
}

pub fn move_by_hand(move: sortable.Move<PitId>) -> Outcome {
  var order = copy bench.order
  move.apply(edit order, id => id)
  if bench.dig.pin_against(order) is some(pin) {
    (earlier, later) = (bench.dig.name_of(pin.earlier), bench.dig.name_of(pin.later))
    why = "{earlier} is pinned before {later}, so it has to stay below it."
    toasts.show(why, kind: :warning)
    return Outcome { is_made: false, refusal: why }
  }

  bench.arrange(order, "You moved {bench.dig.name_of(move.id)}")
}
