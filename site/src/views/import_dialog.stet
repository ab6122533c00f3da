// Takes a whole table, pasted or from a file.
import uploads
import widgets/dialog
import ../rules/sheet
import ../samples { Study }

// The largest table takes a few kilobytes, so a file that's over this is the wrong one.
const max_file_size = 1_000_000

const example = "Pit,Plain,Painted,Glazed\nNorth pit,40,9,0\nSouth pit,3,21,30\nMidden,18,35,6"

// What she has entered in the dialog.
pub data Draft { title: Text = "Untitled", text: Text = "" }

pub view ImportDialog(edit draft: Draft, on.read: Study, on.close) {
  var problem: Text? = none

  action load(file: File) {
    restart if running

    contents = if Files.size(file) <= max_file_size { await Files.read_text(file) } else { none }
    @problem = if contents is none {
      "That isn't a table that's saved as CSV in UTF-8."
    } else {
      none
    }

    if contents is some(loaded) { @draft.text = loaded }
  }

  fn submit() {
    dig = sheet.read(@draft.text) catch unreadable {
      @problem = unreadable.why
      return
    }

    title = @draft.title.trim()
    on.read(Study { title: if title.is_empty() { "Untitled" } else { title }, dig })
  }

  <dialog.AlertDialog aria-label="Import a table" on.close={on.close()}>
    <h2>"Import a table"</h2>
    <p>
      "Paste cells from a spreadsheet, or choose a CSV file. The first row names the styles, and the first column names the pits."
    </p>
    <form on.submit={submit()}>
      <label>"Name of the dig" <input value={edit @draft.title}/></label>
      <label>
        "Table"
        <textarea
          autofocus
          placeholder={example}
          value={edit @draft.text}
          on.input={@problem = none}
        ></textarea>
      </label>
      if @problem is some(problem) { <p class="danger" role="alert">{problem}</p> }
      <footer>
        <uploads.FileButton
          accept=".csv,.tsv,.txt"
          multiple={false}
          on.files={for file in value { load(file) }}
        >
          "Choose a file"
        </uploads.FileButton>
        <button type="button" class="end" on.click={on.close()}>"Cancel"</button>
        <button class="primary">"Import"</button>
      </footer>
    </form>
  </dialog.AlertDialog>
}
