// One pit's shelf.
import ../bench
import ../drawing/chart { Chart, shelf_height }
import ../rules/finds { Pit, Style, Ware }
import ./pottery { Sherds }
import ./sliding { Sliding }

// This is the height of the plank in shelf.css.
const plank = 5

pub view Shelf(pit: Pit, place: Int, layout: Chart, is_dragging: Bool) {
  // During a drag, the sortable list slides the shelves itself.
  <Sliding class="shelf" place={place} is_enabled={not is_dragging}>
    <span class="tag"><span class="name">{pit.name}</span></span>
    <Finds pit={pit} layout={layout}/>
  </Sliding>
}

view Finds(pit: Pit, layout: Chart) {
  <svg class="finds" role="img" aria-label={describe(pit, bench.dig.styles)}>
    for at, style in bench.dig.styles {
      if pit.counts[at] == 0 { continue }
      width = layout.width_of(pit.share(at))
      <g transform="translate({layout.columns[at].center} {shelf_height - plank})">
        <Sherds
          ware={style.ware}
          width={width}
          seed={i128(pit.id) * Ware.all.size + Int(style.ware)}
        />
        <text class="count" x={width / 2.0 + 4.0} y="-3">{pit.counts[at]}</text>
      </g>
    }
  </svg>
}

fn describe(pit: Pit, styles: [Style]) -> Text {
  var found = List<Text>()
  for at, style in styles {
    if pit.counts[at] > 0 { found.push("{pit.counts[at]} {style.name}") }
  }

  found.join(", ")
}
