// Pasting by name, in the table of counts. The matching itself is in rules/pasting.stet.
import browser
import extra/data_table/clipboard_text
import extra/data_table/grid
import ../bench
import ../rules/pasting
import ./count_rows { Row }

// The grid pastes by position, so it's handed the rows in the table's order.
pub helper paste_by_name(cursor: grid.cursor<Row>) {
  // This hears a paste before the grid does.
  pub fn listen(grid_element: HTMLElement) {
    grid_element.on_paste(event => reorder(event), capture: true)
  }

  fn reorder(event: ClipboardEvent) {
    block = cursor.block else return
    pasted = clipboard_text.read(event.clipboard_data?.get_data("text/plain") else "")
    if cursor.editing is not none or block.left > 0 { return }
    pits = bench.dig.pits
    covered = pits[block.top..min(block.top + pasted.size, pits.size)].map(pit => pit.name)
    matched = pasting.match_by_name(pasted, covered) else return
    event.prevent_default()
    event.stop_propagation()
    cursor.paste(TextEvent { text: clipboard_text.write(matched) })
  }
}
