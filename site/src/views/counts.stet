// The table in which counts are entered.
import browser
import icons { Icon }
import extra/data_table
import extra/data_table/grid
import ../bench
import ../entry
import ../rules/finds { Style }
import ./arrows { arrow_keys }
import ./count_rows { Row, field_of }
import ./paste { paste_by_name }
import ./pottery { Pot }
import ./widget_reports { EditedCells, GridReport }

pub view Counts() {
  <section class="panel" aria-label="Sherds in each pit">
    <div class="row">
      <h2>"Sherds in each pit"</h2>
      <button
        class="small end"
        disabled={not bench.dig.has_room_for_pit()}
        on.click={entry.add_pit()}
      >
        <Icon name={icons.plus}/>"Add a pit"
      </button>
    </div>
    <p class="muted">
      "Choose a cell and type, or double-click it. You can paste a block from a spreadsheet too."
    </p>
    <CountGrid/>
  </section>
  <section class="panel" aria-label="Styles" tabindex="-1">
    <div class="row">
      <h2>"Styles"</h2>
      <button
        class="small end"
        disabled={bench.dig.spare_ware() is none}
        on.click={entry.add_style()}
      >
        <Icon name={icons.plus}/>"Add a style"
      </button>
    </div>
    <div class="style-fields">
      for style in bench.dig.styles { <StyleField style={style}/> }
    </div>
  </section>
}

// The styles share the room that's left, down to the width that a count needs. Their names play no
// part, since one is saved as its field is left, and would move the button that's being pressed.
fn columns_for(styles: [Style], room: Int) -> List<data_table.Column> {
  name = data_table.column("name", "Pit", sortable: false, width: 130)
  total = data_table.column("total", "Total", sortable: false, width: 72, cell_class: "muted")
  remove = data_table.actions_column("Remove", width: 48)
  spare = room - data_table.total_width([name, total, remove])
  counts = styles.map(
    style => data_table.column(
      field_of(style.ware),
      style.name,
      sortable: false,
      width: (spare / styles.size).clamp(76, 108),
    )
  )
  [name] + counts + [total, remove]
}

view CountGrid() {
  var room = Int.max_value()
  live columns = columns_for(bench.dig.styles, @room)

  fn measure(element: HTMLElement) {
    ResizeObserver(entries => {
      for resized in entries {
        @room = resized.content_rect.width.floor().to_int() else return
      }
    }).observe(element)
  }

  live rows = bench.dig.pits.map(pit => Row(pit, bench.dig.styles))
  live table = data_table.table(@rows, row => "{row.id}", @columns, is_paged: false)
  live cursor = grid.cursor(
    @table,
    can_edit: (_, field) => field is not "total" | "actions",
    on.edit: correct(value),
    on.open: Window.focus("remove-{value.id}"),
  )

  live paste = paste_by_name(@cursor)
  live arrows = arrow_keys(@cursor)
  var latest_edit: EditedCells? = none

  fn correct(edits: [grid.Edit<Row>]) {
    cells = edits.flat_map(edited => edited.after.corrections(edited.fields))
    @latest_edit = EditedCells { asked: cells.size, changed: entry.correct(cells) }
  }

  // Every dig numbers its pits alike, so a row may come to show another pit while it's being
  // edited.
  task drop_stray_edit {
    run while @cursor.editing is some(open)
      and bench.dig.name_of(open.record.id) != open.record.name

    @cursor.cancel()
  }

  // A scroll bar won't do for a sign, since many browsers hide theirs.
  if data_table.total_width(@columns) > @room {
    <p class="scroll-hint">
      <Icon name={icons.move_horizontal}/>"Scroll sideways for more columns"
    </p>
  }
  <grid.Grid
    class="pin-first"
    table={@table}
    cursor={@cursor}
    label="Counts of sherds"
    empty="There are no pits yet."
    style.max-height="70vh"
    on.keydown={@arrows.press(event)}
    on.mount={
      measure(element)
      @paste.listen(element)
      @arrows.listen(element)
    }
  >
    view cell(row, field) {
      if field == "actions" {
        <RemoveButton row={row} grid_id={@cursor.id}/>
      } else {
        "{@table.cell_text(row, field)}"
      }
    }
  </grid.Grid>
  <GridReport news={@cursor.news} latest={@latest_edit}/>
}

view RemoveButton(row: Row, grid_id: Str) {
  <button
    id="remove-{row.id}"
    class="ghost icon small"
    tabindex="-1"
    aria-label="Remove {row.name}"
    on.mousedown={
      event.prevent_default()
      focus_in_place(grid_id)
    }
    on.click={entry.remove_pit(row.id)}
  >
    <Icon name={icons.trash_2}/>
  </button>
}

// A press on a button in the grid makes the grid take the focus back. Left to itself, it would
// scroll into view as it did so, and move the button from under the pointer.
fn focus_in_place(grid_id: Str) {
  if document.get_element_by_id(grid_id) is some(element) { element.focus(prevent_scroll: true) }
}

view StyleField(style: Style) {
  var typed = style.name

  // The field may come to show another dig's style.
  task follow_name {
    restart on style.name

    @typed = style.name
  }

  // The old name stays unless the new one is accepted.
  fn rename() { entry.rename_style(style, replace(edit @typed, style.name)) }

  <div class="style-field">
    <Pot ware={style.ware} size={36}/>
    <input aria-label="Name of {style.name}" value={edit @typed} on.change={rename()}/>
    <button
      class="ghost icon small"
      aria-label="Remove the style {style.name}"
      on.click={entry.remove_style(style)}
    >
      <Icon name={icons.trash_2}/>
    </button>
  </div>
}
