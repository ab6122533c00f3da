// The sign that two neighboring shelves could swap.
import icons { Icon }

pub view SwapMark(...span) {<span class="swap-mark" ...><Icon name={icons.arrow_up_down}/></span>}
