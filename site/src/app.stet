// Orders undated pits by their pottery, so that each style rises and fades just once.
import widgets/dialog
import widgets/shortcuts
import widgets/toasts
import widgets/tooltips
import ./bench
import ./inspection
import ./views/closer_look { CloserLook }
import ./views/dig_menu { DigMenu }
import ./views/fit_panel { FitPanel }
import ./views/help { Help }
import ./views/loose_panel { LoosePanel }
import ./views/pin_panel { PinPanel }
import ./views/pottery { Patterns }
import ./views/toolbar { UndoButtons }
import ./views/workspace { Workspace }

type Shortcut = undo | redo

const commands = [
  shortcuts.Command { id: Shortcut.undo, label: "Undo", keys: "mod+z" },
  shortcuts.Command { id: Shortcut.redo, label: "Redo", keys: "mod+shift+z" },
]

fn run(shortcut: Shortcut) {
  match shortcut {
    :undo => bench.step_back()
    :redo => bench.step_forward()
  }
}

view Page() {
  var listener = shortcuts.Listener()

  <div
    class="page"
    on.keydown={if @listener.press(event, commands) is some(shortcut) { run(shortcut) }}
  >
    <Patterns/>
    <header>
      <hgroup>
        <h1>"Shuffling the Potsherds"</h1>
        <p>
          "A style catches on, has its day, and fades. Put the pits in order, and each column becomes a spindle."
        </p>
      </hgroup>
      <div class="row"><DigMenu/><Help/><UndoButtons/></div>
    </header>
    <main>
      <Workspace/>
      <aside><FitPanel/><LoosePanel/><PinPanel/></aside>
    </main>
    if inspection.inspected is some(id) and bench.dig.pit(id) is some(pit) {
      <CloserLook pit={pit}/>
    }
    <dialog.ConfirmDialog/>
    <toasts.ToastList/>
    <tooltips.Tooltips/>
  </div>
}
