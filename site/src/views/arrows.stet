// The arrow keys, in an open cell of the table of counts.
import browser
import extra/data_table/grid
import ./count_rows { Row }

// The grid leaves every arrow key to an open cell's text field. With this, one finishes the cell
// and moves that way, as in a spreadsheet.
pub helper arrow_keys(cursor: grid.cursor<Row>) {
  // If it was opened in any other way, Left and Right move within its text.
  var was_opened_by_typing = false

  // These hear an event before the grid does, and so before it has opened a cell.
  pub fn listen(grid_element: HTMLElement) {
    grid_element.on_keydown(event => note_opening(event.key is not "Enter" | "F2"), capture: true)
    grid_element.on_pointerdown(_ => note_opening(false), capture: true)
  }

  fn note_opening(is_typing: Bool) {
    if cursor.editing is none { @was_opened_by_typing = is_typing }
  }

  // This is for the grid's `on.keydown`.
  pub fn press(event: KeyEvent) {
    is_leaving = event.key is "ArrowUp" | "ArrowDown"
      or (event.key is "ArrowLeft" | "ArrowRight" and @was_opened_by_typing)
    if cursor.editing is none or not is_leaving { return }
    event.prevent_default()
    if not cursor.keep() { return }
    Window.focus(cursor.id)
    _ = cursor.press(KeyEvent { ..event, in_text_field: false, target_is_self: true })
  }
}
