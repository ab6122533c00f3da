// Orders undated pits by their pottery, so that each style rises and fades just once.
import widgets/dialog
import widgets/shortcuts
import widgets/toasts
import widgets/tooltips
import ./bench
import ./inspection
import ./sorting
import ./views/cabinet
import ./views/closer_look { CloserLook }
import ./views/counts
import ./views/dig_menu { DigMenu }
import ./views/fit_panel { FitPanel }
import ./views/help { Help }
import ./views/loose_panel { ChancePanel, LoosePanel }
import ./views/pin_panel { PinPanel }
import ./views/pottery { Patterns }
import ./views/rescue_notice { RescueNotice }
import ./views/toolbar { UndoButtons }
import ./views/workspace { Workspace }

// These claims cover every handler and task, including one that's added later.

// Four functions save, and each claims to have looked for another tab's work first.
claim never uses Storage.set except [bench.save]
claim never uses bench.save except [bench.record, bench.open, bench.step_back, bench.step_forward]

// Short of opening another dig, Undo and Redo, the dig changes only by way of seven functions. Each
// claims what it leaves alone, and any that's added here needs such a claim too.
claim never uses bench.record except [
  bench.improve,
  bench.arrange,
  bench.pin,
  bench.unpin,
  bench.set_aside,
  bench.put_back,
  bench.enter,
]

claim never uses bench.step_back except [run, UndoButtons]
claim never uses bench.step_forward except [run, UndoButtons]

// Only the table changes a count, and only the Dig menu replaces the dig.
claim never uses bench.enter except [counts.Counts]
claim never uses bench.open except [DigMenu]

// A pin comes from her form, and is unpinned by its own button.
claim never uses bench.pin except [pin_panel.PinForm]
claim never uses bench.unpin except [pin_panel.PinRow]

// These moves are her own too. Any other code has only `bench.improve`, which has to better the
// fit.
claim never uses bench.arrange except [sorting.jumble, sorting.turn_over, sorting.move_by_hand]
claim never uses bench.arrange except [toolbar.Toolbar, cabinet.Cabinet]
claim never uses bench.set_aside except [CloserLook]
claim never uses bench.put_back except [loose_panel.UnshelvedPit]

type Shortcut = undo | redo

const commands = [
  shortcuts.Command { id: Shortcut.undo, label: "Undo", keys: "mod+z" },
  shortcuts.Command { id: Shortcut.redo, label: "Redo", keys: "mod+shift+z" },
]

fn run(shortcut: Shortcut) {
  match shortcut {
    :undo => bench.step_back()
    :redo => bench.step_forward()
  }
}

view Page() {
  var listener = shortcuts.Listener()

  <div
    class="page"
    on.keydown={if @listener.press(event, commands) is some(shortcut) { run(shortcut) }}
  >
    <Patterns/>
    <header>
      <hgroup>
        <h1>"Shuffling the Potsherds"</h1>
        <p>
          "A style catches on, has its day, and fades. Put the pits in order, and each column becomes a spindle."
        </p>
      </hgroup>
      <div class="row"><DigMenu/><Help/><UndoButtons/></div>
    </header>
    if bench.unread_text is some(text) { <RescueNotice text={text}/> }
    <main>
      <Workspace/>
      <aside tabindex="-1"><FitPanel/><LoosePanel/><ChancePanel/><PinPanel/></aside>
    </main>
    if inspection.inspected is some(id) and bench.dig.pit(id) is some(pit) {
      <CloserLook pit={pit}/>
    }
    <dialog.ConfirmDialog/>
    <toasts.ToastList/>
    <tooltips.Tooltips/>
  </div>
}
