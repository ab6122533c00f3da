// What the cabinet shows of the pins.
import icons { Icon }
import ../bench
import ../drawing/chart { shelf_middle }
import ../rules/finds { PitId }

// The label at one end of the shelves. Both ends read the same until there's a clue.
pub view EndLabel(is_bottom: Bool) {
  live is_dated = bench.dig.is_dated()

  <p class="end-label" class.dated={@is_dated}>
    if not @is_dated {
      "Undated end"
    } else if is_bottom {
      <Icon name={icons.arrow_down}/>"Older"
    } else {
      <Icon name={icons.arrow_up}/>"Younger"
    }
  </p>
}

// A thread between each pinned pair, in the margin.
pub view Threads(order: [PitId]) {
  <svg
    class="threads"
    viewBox="0 0 44 {max(1, order.size * chart.shelf_height)}"
    preserveAspectRatio="none"
    aria-hidden="true"
  >
    for pin in bench.dig.shelf_pins() key (pin.earlier, pin.later) {
      (some(upper), some(lower)) = (order.find(pin.later), order.find(pin.earlier)) else continue
      (top, bottom) = (shelf_middle(upper), shelf_middle(lower))
      bulge = min(48, 20 + 4 * (lower - upper).abs())
      <path class="thread" d="M10,{top} C{bulge},{top} {bulge},{bottom} 10,{bottom}"/>
      <path class="heads" d="M10,{top} h0 M10,{bottom} h0"/>
    }
  </svg>
}
