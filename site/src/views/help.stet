// A short account of the method.
import icons { Icon }
import widgets/dialog
import ../rules/finds { whole }
import ../rules/margins
import ../rules/misfits

pub view Help() {
  var is_open = false

  <button class="ghost" aria-label="How it works" on.click={@is_open = true}>
    <Icon name={icons.book_open}/><span class="wide-only">"How it works"</span>
  </button>
  if @is_open {
    <dialog.Dialog class="help" aria-label="Frequency seriation" on.close={@is_open = false}>
      <h2 tabindex="-1" autofocus>"Frequency seriation"</h2>
      <Method/>
      <footer>
        <button class="primary" on.click={@is_open = false}>"Back to the dig"</button>
      </footer>
    </dialog.Dialog>
  }
}

view Method() {
  <p>
    "A pottery style tends to start rare, grow popular and die away. So when pits are in the order "
    "in which they were filled, each style's share swells and tapers just once."
  </p>
  <div class="shapes">
    <Shape outline="M50 2C52 22 84 26 84 42S52 62 50 82C48 62 16 58 16 42S48 22 50 2">
      "A spindle climbs once."
    </Shape>
    <Shape outline="M50 2C52 12 84 10 84 20S55 32 55 44 74 56 74 66 52 74 50 82C48 74 26 76 26 66S45 56 45 44 16 30 16 20 48 12 50 2">
      "This has to climb again."
    </Shape>
  </div>
  <p>
    <strong>"The fit"</strong>
    " is the styles' peaks, divided by all the climbing in their columns. It's 100% when no style "
    "fades and comes back. Sorting keeps only the moves that raise it, and may miss the best order."
  </p>
  <Chance/>
  <p>
    <strong>"The order is only a suggestion."</strong>
    " Another may fit as well, and pits differ by use and by place as well as by age. The sample "
    "digs are invented."
  </p>
}

view Chance() {
  <p>
    <strong>"A pit's margin"</strong>
    " allows for chance. It's {margins.margin_of_one_sherd * 100 / whole} percentage points divided "
    "by the square root of its total of sherds, so the fewer the sherds, the wider it is. It's only "
    "a rule of thumb. Click any pit's label to see it, in a closer look."
  </p>
  <p>
    <strong>"A pit is a misfit"</strong>
    " if the settled shelves would lose over {misfits.tolerance * 100 / whole} percentage points of "
    "needless climbing without it. Two neighbors can be misfits together, and each then counts for "
    "half of what they save. A misfit shakes loose if it saves more than its margin. Otherwise it "
    "has too few sherds to judge, and is listed under “May be chance”."
  </p>
  <p>
    <strong>"Two pits are alike"</strong>
    " if the differences between their shares of each style add up to no more than their two "
    "margins together. One may then pass the other, unless a pin or a chain of pins puts either "
    "first. Neighbors that may pass each other get a mark, to say that they could swap. An unmarked "
    "pair isn't proved to be in order."
  </p>
  <p>
    <strong>"A pit's leeway"</strong>
    " is the run of shelves that it could move through, up and down, before it met a pit that it "
    "may not pass. Point at its label, or focus it, to light up that run. You can still drag it "
    "further."
  </p>
}

view Shape(outline: Literal, children: view()) {
  <figure>
    <svg viewBox="0 0 100 84" width="100" aria-hidden="true"><path d={outline}/></svg>
    <figcaption>children()</figcaption>
  </figure>
}
