// A short account of the method.
import icons { Icon }
import widgets/dialog
import ../rules/finds { whole }
import ../rules/misfits

pub view Help() {
  var is_open = false

  <button class="ghost" aria-label="How it works" on.click={@is_open = true}>
    <Icon name={icons.book_open}/><span class="wide-only">"How it works"</span>
  </button>
  if @is_open {
    <dialog.Dialog class="help" aria-label="Frequency seriation" on.close={@is_open = false}>
      <h2 tabindex="-1" autofocus>"Frequency seriation"</h2>
      <Method/>
      <footer>
        <button class="primary" on.click={@is_open = false}>"Back to the dig"</button>
      </footer>
    </dialog.Dialog>
  }
}

view Method() {
  <p>
    "A pottery style tends to start rare, grow popular and die away. So when pits are in the order "
    "in which they were filled, each style's share swells and tapers just once."
  </p>
  <div class="shapes">
    <Shape outline="M50 2C52 22 84 26 84 42S52 62 50 82C48 62 16 58 16 42S48 22 50 2">
      "A spindle climbs once."
    </Shape>
    <Shape outline="M50 2C52 12 84 10 84 20S55 32 55 44 74 56 74 66 52 74 50 82C48 74 26 76 26 66S45 56 45 44 16 30 16 20 48 12 50 2">
      "This has to climb again."
    </Shape>
  </div>
  <p>
    <strong>"The fit"</strong>
    " is the styles' peaks, divided by all the climbing in their columns. It's 100% when no style "
    "fades and comes back. Sorting keeps only the moves that raise it, and may miss the best order."
  </p>
  <p>
    <strong>"A pit shakes loose"</strong>
    " if the settled shelves would lose over {misfits.tolerance * 100 / whole} percentage points of "
    "needless climbing without it. Click any pit's label for a closer look."
  </p>
  <p>
    <strong>"The order is only a suggestion."</strong>
    " Another may fit as well, and pits differ by use and by place as well as by age. The sample "
    "digs are invented."
  </p>
}

view Shape(outline: Literal, children: view()) {
  <figure>
    <svg viewBox="0 0 100 84" width="100" aria-hidden="true"><path d={outline}/></svg>
    <figcaption>children()</figcaption>
  </figure>
}
