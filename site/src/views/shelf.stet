// One pit's shelf.
import ../bench
import ../drawing/chart { Chart, shelf_height }
import ../inspection
import ../rules/finds { Pit, Style }
import ./pottery { Sherds }
import ./sliding { Sliding }
import ./swap_mark { SwapMark }

// This is the height of the plank in shelf.css.
const plank = 5

// `swaps_with` is the pit below, if the two could swap. The handlers say whether its label has the
// pointer or the focus.
pub view Shelf(
  pit: Pit,
  place: Int,
  swaps_with: Pit?,
  layout: Chart,
  is_dragging: Bool,
  is_lit: Bool,
  on.point: Bool,
  on.focus: Bool,
) {
  live is_loose = inspection.loose.any(misfit => misfit.id == pit.id)

  // During a drag, the sortable list slides the shelves itself.
  <Sliding class="shelf" place={place} is_enabled={not is_dragging}>
    <div class="plank" class.lit={is_lit} class.loose={@is_loose and not is_dragging}>
      <button
        class="plain tag"
        aria-label="Look at {pit.name}"
        on.click={inspection.look_at(pit.id)}
        on.pointerenter={on.point(true)}
        on.pointerleave={on.point(false)}
        on.focus={on.focus(true)}
        on.blur={on.focus(false)}
      >
        <span class="name">{pit.name}</span>
      </button>
      <Finds pit={pit} layout={layout}/>
    </div>
    if swaps_with is some(below) {
      <SwapMark class="between" role="img" aria-label="{pit.name} and {below.name} could swap"/>
    }
  </Sliding>
}

view Finds(pit: Pit, layout: Chart) {
  <svg class="finds" role="img" aria-label={describe(pit, bench.dig.styles)}>
    // From right to left, so that a long count lies over the next column's sherds and not under
    // them.
    for at in reverse 0..bench.dig.styles.size {
      style = bench.dig.styles[at]
      if pit.counts[at] == 0 { continue }
      width = layout.width_of(pit.share(at))
      <g transform="translate({layout.columns[at].center} {shelf_height - plank})">
        <Sherds pit={pit.id} ware={style.ware} width={width}/>
        <text class="count" x={width / 2.0 + 4.0} y="-3">{pit.counts[at]}</text>
      </g>
    }
  </svg>
}

fn describe(pit: Pit, styles: [Style]) -> Text {
  var found = List<Text>()
  for at, style in styles {
    if pit.counts[at] > 0 { found.push("{pit.counts[at]} {style.name}") }
  }

  found.join(", ")
}
