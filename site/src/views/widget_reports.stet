// Stet's grid and sortable list never hear that a change was refused, so they report each as made.
// The page hides their reports, in widget_reports.css, and gives corrected ones from here.
//
// This rests on the classes `grid-news` and `sortable-news`, and on the grid's words for an edit.
// paste.tests and drops.tests read those back, so run them after an update of Stet.
import browser
import extra/sortable
import ../bench
import ../rules/finds { Pit, PitId }

// How many cells the grid asked to change, and how many really changed, if the edit was made.
pub data EditedCells { asked: Int, changed: Int? }

// The line under the table. `news` is the grid's own line.
pub view GridReport(news: Str, latest: EditedCells?) {
  <p class="grid-news" role="status">{corrected(news, latest)}</p>
}

// The grid may go on to tell of cells that it left out, and that part stands.
fn corrected(news: Str, latest: EditedCells?) -> Text {
  cells = latest else return news
  rest = news.strip_prefix(grid_words(cells.asked)) else return news
  (cells.changed.map(grid_words) else "Nothing was changed") + rest
}

fn grid_words(count: Int) -> Text { "Changed {count.with_noun("cell", "cells")}" }

// Passes the list's announcements on, unless they tell of a drop that wasn't made.
pub helper list_report(board: sortable.board<Pit, PitId>, list_label: Str) {
  var list_words = ""
  var correction: Text? = none
  pub live sentence = @correction else @list_words

  // The list has to be inside this element.
  pub fn listen(element: HTMLElement) {
    news = element.query_selector(".sortable-news") else panic("the list has a live region")
    MutationObserver(_ => {
      @list_words = news.text_content
      if board.holding is not none { @correction = none }
    }).observe(news, character_data: true, child_list: true, subtree: true)
  }

  pub fn note_drop(name: Str, is_made: Bool) {
    @correction = if is_made { none } else { not_moved(name, list_label) }
  }
}

// What a screen reader is told of the shelves.
pub view ListReport(report: list_report) {
  <p class="sr-only" aria-live="assertive" aria-atomic="true">{report.sentence}</p>
}

// The bench may have followed another tab, which has moved the pit or taken it off the shelves.
fn not_moved(name: Str, list_label: Str) -> Text {
  at = bench.shelved.find_where(pit => pit.name == name) else return "{name} wasn't moved."
  "{name} wasn't moved, and is {at + 1} of {bench.shelved.size} in {list_label}."
}
