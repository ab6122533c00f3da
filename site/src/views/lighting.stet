// Which shelves are lit, to show a pit's leeway.
import ../bench
import ../rules/finds { PitId }
import ../rules/leeway

pub helper lit_leeway() {
  // These are the labels under the pointer and with the focus. The latest has its leeway lit.
  var pointed: PitId? = none
  var focused: PitId? = none
  pub live pits = pits_in_leeway(if @pointed is none { @focused } else { @pointed })

  pub fn note_pointer(id: PitId, is_over: Bool) {
    @pointed = if is_over { id } else { none }
  }

  pub fn note_focus(id: PitId, has_focus: Bool) {
    if has_focus { (@focused, @pointed) = (some(id), none) } else { @focused = none }
  }

  // A label that's removed doesn't say that it has lost either.
  task forget_labels {
    restart on bench.order

    if @pointed is some(id) and not bench.order.has(id) { @pointed = none }
    if @focused is some(id) and not bench.order.has(id) { @focused = none }
  }
}

fn pits_in_leeway(id: PitId?) -> List<PitId> {
  pit = id else return []
  run = leeway.of(bench.dig, pit) else return []
  bench.order[run.top..=run.bottom]
}
