// The shelves. Each holds one pit, and each style has a column that runs down through them all.
import browser
import ../bench
import ../drawing/chart { Chart, shelf_height }
import ../rules/finds { Pit, column }
import ./pottery { Pot, clay }
import ./shelf { Shelf }

pub view Cabinet() {
  var width = 700.0
  live layout = Chart(bench.shelved, bench.dig.styles.size, @width)

  fn measure(element: HTMLElement) {
    ResizeObserver(_ => @width = element.get_bounding_client_rect().width).observe(element)
  }

  <div class="cabinet dark" style.--shelf-height="{shelf_height}px">
    <div class="styles" on.mount={measure(element)}>
      for at, style in bench.dig.styles {
        <div class="style" style.flex-grow={@layout.columns[at].width}>
          <Pot ware={style.ware} size={46}/>
          <span>{style.name}</span>
        </div>
      }
    </div>
    <div class="shelves">
      <Spindles pits={bench.shelved} layout={@layout}/>
      for pit in bench.shelved { <Shelf pit={pit} layout={@layout}/> }
    </div>
  </div>
}

view Spindles(pits: [Pit], layout: Chart) {
  <svg class="spindles" aria-hidden="true">
    for at, style in bench.dig.styles {
      <path
        d={layout.outline(column(pits, at))}
        transform="translate({layout.columns[at].center} 0)"
        fill={clay(style.ware)}
        stroke={clay(style.ware)}
      />
    }
  </svg>
}
