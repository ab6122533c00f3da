// The buttons that reorder the shelves.
import icons { Icon }
import ../bench
import ../sorting

pub view Toolbar() {
  live is_too_few = bench.shelved.size < 2

  <div class="row" tabindex="-1">
    <button
      class="primary sort"
      disabled={sorting.is_settled and not bench.is_sorting}
      on.click={bench.set_sorting(not bench.is_sorting)}
    >
      if bench.is_sorting {
        <Icon name={icons.pause}/>"Pause"
      } else {
        <Icon name={icons.play}/>"Sort the shelves"
      }
    </button>
    <button
      class="ghost"
      disabled={sorting.is_settled or bench.is_sorting}
      on.click={sorting.make_one_move()}
    >
      <Icon name={icons.step_forward}/>"One move"
    </button>
    <button class="ghost" disabled={@is_too_few} on.click={sorting.jumble()}>
      <Icon name={icons.shuffle}/>"Jumble"
    </button>
    <button
      class="ghost"
      disabled={@is_too_few or bench.dig.is_dated()}
      on.click={sorting.turn_over()}
    >
      <Icon name={icons.arrow_up_down}/>"Turn over"
    </button>
  </div>
}

pub view UndoButtons() {
  <button
    class="ghost icon"
    aria-label="Undo"
    data-tip="Undo"
    disabled={not bench.can_undo}
    on.click={bench.step_back()}
  >
    <Icon name={icons.undo_2}/>
  </button>
  <button
    class="ghost icon"
    aria-label="Redo"
    data-tip="Redo"
    disabled={not bench.can_redo}
    on.click={bench.step_forward()}
  >
    <Icon name={icons.redo_2}/>
  </button>
}
