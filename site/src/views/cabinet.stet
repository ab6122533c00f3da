// The shelves. Each holds one pit, and each style has a column that runs down through them all.
import browser
import extra/sortable
import ../bench
import ../drawing/chart { Chart, shelf_height }
import ../rules/finds { Pit, PitId, column }
import ../rules/leeway
import ../sorting
import ./dating { EndLabel, Threads }
import ./lighting { lit_leeway }
import ./pottery { Pot, clay }
import ./shelf { Shelf }
import ./swap_mark { SwapMark }
import ./widget_reports { ListReport, list_report }

const list_label = "Pits, from the top shelf down"

pub view Cabinet() {
  var width = 700.0
  live layout = Chart(bench.shelved, bench.dig.styles.size, @width)

  fn measure(element: HTMLElement) {
    ResizeObserver(_ => @width = element.get_bounding_client_rect().width).observe(element)
  }

  live board = sortable.board([bench.shelved], pit => pit.id, pit => pit.name, on.move: drop(value))
  live report = list_report(@board, list_label)

  fn drop(move: sortable.Move<PitId>) {
    name = bench.dig.name_of(move.id)
    outcome = sorting.move_by_hand(move)
    @report.note_drop(name, outcome.is_made)
  }

  // These follow a drag, so the spindles and marks show what a drop would do.
  live shown = after_move(bench.shelved, @board.planned)
  live marks = leeway.marks(@shown, bench.dig.styles.size, bench.dig.pins)
  live is_dragging = @board.holding is not none

  task pause_for_drag {
    run while @is_dragging

    bench.set_sorting(false)
  }

  live lit = lit_leeway()

  <div class="cabinet dark" style.--shelf-height="{shelf_height}px">
    <div class="rail">
      <div class="corner">
        <p class="mark-key"><SwapMark/>"marks neighbors that could swap"</p>
        <EndLabel is_bottom={false}/>
      </div>
      <div class="styles" on.mount={measure(element)}><Headings layout={@layout}/></div>
    </div>
    <div class="shelves" on.mount={@report.listen(element)}>
      <Spindles pits={@shown} layout={@layout}/>
      <sortable.Column board={@board} index={0} label={list_label}>
        view row(pit) {
          place = @shown.find_where(other => other.id == pit.id) else return
          swaps_with = if @marks.get(place) == true { @shown.get(place + 1) } else { none }
          <Shelf
            pit={pit}
            place={place}
            swaps_with={swaps_with}
            layout={@layout}
            is_dragging={@is_dragging}
            is_lit={@lit.pits.has(pit.id)}
            on.point={@lit.note_pointer(pit.id, value)}
            on.focus={@lit.note_focus(pit.id, value)}
          />
        }
      </sortable.Column>
      <ListReport report={@report}/>
      <Threads order={@shown.map(pit => pit.id)}/>
    </div>
    <div class="rail">
      <EndLabel is_bottom={true}/>
      <p class="key">
        "Widths are shares of a pit, and numbers are sherds. Drag a shelf to move it."
      </p>
    </div>
  </div>
}

fn after_move(take pits: List<Pit>, planned: sortable.Move<PitId>?) -> List<Pit> {
  if planned is some(move) { move.apply(edit pits, pit => pit.id) }
  pits
}

view Headings(layout: Chart) {
  for at, style in bench.dig.styles {
    <div class="style" style.flex-grow={layout.columns[at].width}>
      <Pot ware={style.ware} size={52}/>
      <span>{style.name}</span>
    </div>
  }
}

view Spindles(pits: [Pit], layout: Chart) {
  <svg class="spindles" aria-hidden="true">
    for at, style in bench.dig.styles {
      <path
        d={layout.outline(column(pits, at))}
        transform="translate({layout.columns[at].center} 0)"
        fill={clay(style.ware)}
        stroke={clay(style.ware)}
      />
    }
  </svg>
}
