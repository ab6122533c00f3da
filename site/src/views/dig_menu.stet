// Opening another dig, and taking this one away.
import browser
import icons { Icon }
import widgets/dialog
import widgets/menus
import ../bench
import ../inspection
import ../rules/sequence
import ../rules/sheet
import ../samples { Sample, Study, blank_study }
import ../sorting
import ./import_dialog { Draft, ImportDialog }
import ./workspace { Side }

var is_importing = false

// This outlasts the dialog, so that a stray Escape loses nothing.
var draft = Draft {}

// Only one dig is saved, so it asks before replacing the student's own.
action open(study: Study, side: Side) {
  skip if running

  if bench.study.has_own_work() {
    is_sure = await dialog.confirm(
      "Replace {bench.study.title}?",
      detail: "It has counts or pins of yours. Undo can bring it back until you leave this page, change the dig in another tab, or make {bench.undo_limit} changes, counting each move of a sort.",
      accept: "Replace",
      is_destructive: true,
    )
    if not is_sure { return }
  }

  if not bench.open(study).is_made { return }
  if @is_importing { (@is_importing, @draft) = (false, Draft {}) }
  workspace.turn_to(side)
}

// Excel needs the byte-order mark to read accents.
fn download_counts() {
  Files.download(File(["\u{feff}{sheet.write(bench.dig)}"], "{bench.study.title}.csv"))
}

fn download_sequence() {
  claim never uses bench.save
  claim never uses bench.set_sorting

  text = sequence.write(bench.study.title, bench.dig, inspection.verdict, sorting.is_settled)
  Files.download(File([text], "{bench.study.title} sequence.txt", type: "text/plain;charset=utf-8"))
}

pub view DigMenu() {
  <menus.Menu id="digs" class="digs">
    view label() {
      <Icon name={icons.shovel}/>
      <span class="title">"Dig: {bench.study.title}"</span>
      <Icon name={icons.chevron_down}/>
    }
    for sample in Sample.all {
      <menus.MenuItem on.click={open(sample.study(), :shelves)}>
        <span class="sample">"{sample.title} "<small class="muted">{sample.blurb}</small></span>
      </menus.MenuItem>
    }
    <hr/>
    <menus.MenuItem on.click={open(blank_study(), :counts)}>
      <Icon name={icons.plus}/>"Start a blank table"
    </menus.MenuItem>
    <menus.MenuItem on.click={@is_importing = true}>
      <Icon name={icons.upload}/>"Import a table…"
    </menus.MenuItem>
    <menus.MenuItem on.click={download_counts()}>
      <Icon name={icons.download}/>"Download the counts, in order"
    </menus.MenuItem>
    <menus.MenuItem disabled={bench.shelved.is_empty()} on.click={download_sequence()}>
      <Icon name={icons.list_ordered}/>"Download the sequence"
    </menus.MenuItem>
  </menus.Menu>
  if @is_importing {
    <ImportDialog
      draft={edit @draft}
      on.read={open(value, :shelves)}
      on.close={@is_importing = false}
    />
  }
}
