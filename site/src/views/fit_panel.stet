// The fit, and how it got there.
import ../bench { Entry }
import ../drawing/chart { point }
import ../rules/fit { percent }
import ../rules/leeway
import ../sorting

const entries_shown = 3

fn verdict() -> Text {
  if bench.shelved.size < 3 {
    return "It takes three pits before one order can beat another."
  }

  if bench.is_sorting {
    return "Sorting. A move is kept only if it improves the fit."
  }

  if not sorting.is_settled { return "There's a better order to be found." }
  if bench.dig.score() == fit.perfect { return "Settled. No style fades and comes back." }
  "Settled. The search finds no better order."
}

pub view FitPanel() {
  <section class="panel" aria-label="Fit">
    <div class="gauge">
      <h2>
        "Fit "
        <strong class="score">
          if bench.shelved.is_empty() { "–" } else { {percent(bench.dig.score())} }
        </strong>
      </h2>
      <Trend entries={bench.day_book}/>
    </div>
    <p class="verdict" role="status">{verdict()}</p>
    if sorting.is_settled and bench.shelved.size >= 3 { <Swaps/> }
    <ol class="day-book" aria-label="Latest changes">
      for at, entry in bench.day_book.reversed() key at {
        if at >= entries_shown { continue }
        <li>
          <span class="what">{entry.what}</span>" "
          <span class="number">{percent(entry.score)}</span>
        </li>
      }
    </ol>
  </section>
}

view Swaps() {
  live marks = leeway.marks(bench.shelved, bench.dig.styles.size, bench.dig.pins)

  <p class="swaps">
    "{@marks.count(is_marked => is_marked)} of {@marks.size} pairs of neighbors could swap."
  </p>
}

// The fit after each change, with nothing at the bottom and a perfect fit at the top.
view Trend(entries: [Entry]) {
  live step = 150.0 / F64(max(10, entries.size - 1))
  live points = List.filled_by(
    entries.size,
    at => point(F64(at) * @step, F64(fit.perfect - entries[at].score) / 20.0),
  )

  <svg class="trend" viewBox="0 0 150 50" aria-hidden="true">
    <path class="bounds" d="M0 0H150M0 50H150"/>
    <polyline points={@points.join(" ")}/>
    if @points.last() is some(latest) { <path class="latest" d="M{latest}h0"/> }
  </svg>
}
