// The page's state: the dig that's on the workbench, and what has been done to it.
import json
import storage
import extra/undo
import widgets/toasts
import ./rules/dig {
  Dig, fits_better, has_same_finds, is_best_placed, is_put_back, is_set_aside, spares_shelves,
}
import ./rules/edits { Edit, keeps_order, keeps_the_rest, passes_no_name, pins_after }
import ./rules/finds { PitId }
import ./rules/pins { Pin }
import ./samples { Sample, Study }

pub const undo_limit = 200
const day_book_length = 40
const storage_key = "study"

// Something that was done, and the fit that it left.
pub data Entry { what: Text, score: Int }

// What came of a change. Apart from Undo and Redo, each function here that makes one returns this.
pub data Outcome {
  // Whether the bench now has what was asked for. The rules may refuse a change, and another tab's
  // work may stop one. It still counts as made if the bench is like that anyway.
  is_made: Bool,
  // What to tell her of a refusal. She has already been told of another tab's work.
  refusal: Text? = none,
}

// All that Undo takes back.
data Work { study: Study, day_book: List<Entry> }

fn Work.new(take study: Study) -> Work {
  Work { day_book: [Entry { what: "Opened {study.title}", score: study.dig.score() }], study }
}

fn first_study() -> Study { Sample.heron_fen.study() }

live saved = storage.slot(storage_key, first_study(), on.outside_change: follow_other_tab())

fn stored_text() -> Text? { Storage.get(:local, storage_key) }

// What was in the browser's storage when this tab last read or wrote it.
var known_text = stored_text()

// Saved text that couldn't be read. It's held here since the next save writes over it.
pub var unread_text: Text? = if @saved.is_unreadable { @known_text } else { none }

var work = Work(@saved.value)
var history = undo.History<Work>.new(max_steps: undo_limit)
pub var is_sorting = false

pub live study = @work.study
pub live day_book = @work.day_book
pub live dig = @study.dig
pub live shelved = @dig.shelved()
pub live order = @shelved.map(pit => pit.id)
pub live can_undo = @history.can_undo()
pub live can_redo = @history.can_redo()

pub fn set_sorting(is_on: Bool) { @is_sorting = is_on }

pub fn forget_unread_text() { @unread_text = none }

// Each kind of change has a function below, which starts from this. A proof can't follow a var, so
// it's by this call that their claims know what was on the bench.
fn current() -> Dig { @dig }

// Makes an automatic move, unless it wouldn't improve the fit.
pub fn improve(order: [PitId], what: Str) -> Outcome {
  claim never uses save except [record]
  claim record called or Dig.improve(order: order) returned false
  claim if record called {
    last record returned outcome and outcome == result
  } else {
    not result.is_made
  }

  claim before record(now, _) {
    last current returned was
      and has_same_finds(now, was)
      and now.pins == was.pins
      and fits_better(now, was)
  }

  var changed = current()
  if not changed.improve(order) { return Outcome { is_made: false } }
  record(changed, what)
}

pub fn arrange(order: [PitId], what: Str) -> ignorable Outcome {
  claim record called
  claim before record(now, _) {
    last current returned was
      and has_same_finds(now, was)
      and now.pins == was.pins
      and now == was.arranged(order)
  }

  changed = current().arranged(order)
  wanted = changed.shelved()
  outcome = change(changed, what)

  // Only the shelves were asked for, so another tab's dig will do if it has those.
  Outcome { is_made: outcome.is_made or @shelved == wanted }
}

pub fn pin(clue: Pin, what: Str) -> Outcome {
  claim (result.refusal is none) == (record called)
  claim result.refusal is none or Dig.pin(pin: clue) returned false
  claim before record(now, _) {
    last current returned was and has_same_finds(now, was) and every other: Pin {
      now.pins.has(other) == (was.pins.has(other) or other == clue)
    }
  }

  claim before record(now, _) { last current returned was and spares_shelves(now, was) }

  var changed = current()
  if not changed.pin(clue) {
    (earlier, later) = (changed.name_of(clue.earlier), changed.name_of(clue.later))
    return Outcome { is_made: false, refusal: "Your pins already put {later} before {earlier}." }
  }

  change(changed, what)
}

pub fn unpin(clue: Pin, what: Str) -> ignorable Outcome {
  claim record called
  claim before record(now, _) {
    last current returned was
      and now.pits == was.pits
      and now.styles == was.styles
      and now.pins == was.pins.filter(other => other != clue)
  }

  var changed = current()
  changed.unpin(clue)
  change(changed, what)
}

pub fn set_aside(id: PitId, what: Str) -> ignorable Outcome {
  claim record called
  claim before record(now, _) { last current returned was and is_set_aside(now, was, id) }

  var changed = current()
  changed.set_aside(id)
  change(changed, what)
}

pub fn put_back(id: PitId, what: Str) -> ignorable Outcome {
  claim record called
  claim before record(now, _) {
    last current returned was and is_put_back(now, was, id) and is_best_placed(now, id)
  }

  var changed = current()
  changed.put_back(id)
  change(changed, what)
}

// Changes the table of counts. It's refused if that would leave a name that won't do.
pub fn enter(asked: Edit, what: Str) -> Outcome {
  claim (result.refusal is none) == (record called)
  claim last edits.problem_with returned problem and problem == result.refusal
  claim before record(now, _) {
    last current returned was
      and now.pins == pins_after(asked, was.pins)
      and keeps_order(asked, now.pits, was.pits)
      and keeps_the_rest(asked, now, was)
  }

  claim before record(now, _) {
    last current returned was and passes_no_name(now.pits, was.pits)
  }

  before = current()
  changed = asked.applied_to(before)
  refusal = edits.problem_with(changed, before)
  if refusal is none {
    change(changed, what)
  } else {
    Outcome { is_made: changed == before, refusal }
  }
}

// Puts a changed dig on the bench, as one step that can be undone.
fn record(take changed: Dig, what: Str) -> Outcome {
  claim before save() { last catch_up returned false }

  if changed == @dig { return Outcome { is_made: true } }

  // The other tab may have made this very change.
  if catch_up() { return Outcome { is_made: changed == @dig } }
  @history.record(@work)
  @work.study.dig = changed
  @work.day_book.push(Entry { what, score: changed.score() })
  if @work.day_book.size > day_book_length { _ = @work.day_book.remove(0) }
  save()
  Outcome { is_made: true }
}

// A change of the student's own pauses the sorting, so that she sees what it did.
fn change(take changed: Dig, what: Str) -> Outcome {
  @is_sorting = false
  record(changed, what)
}

// Another tab's work always stops this, whichever dig it has left.
pub fn open(take opened: Study) -> Outcome {
  claim before save() { last catch_up returned false }

  if catch_up() { return Outcome { is_made: false } }
  @is_sorting = false
  @history.record(@work)
  @work = Work(opened)
  save()
  Outcome { is_made: true }
}

pub fn step_back() {
  claim before save() { last catch_up returned false }

  if catch_up() { return }
  @is_sorting = false
  if @history.undo(edit @work) { save() }
}

pub fn step_forward() {
  claim before save() { last catch_up returned false }

  if catch_up() { return }
  @is_sorting = false
  if @history.redo(edit @work) { save() }
}

fn save() {
  @saved.set(@work.study)
  @known_text = stored_text()
}

// The news of another tab's change takes a moment, and a tab that was asleep never hears it. So
// this looks for one, and returns true if it has followed one. Whatever she was doing is then
// dropped, since it was meant for a dig that's gone.
fn catch_up() -> Bool {
  // The slot's `read_again` runs a handler, across which none of the claims above could be proved.
  if stored_text() == @known_text { return false }
  follow_other_tab()
  toasts.show(
    "Another tab had changed the dig. Here it is now, so please try again.",
    kind: :warning,
  )
  true
}

// The history goes, or Undo would erase the other tab's work.
fn follow_other_tab() {
  @is_sorting = false
  @history.clear()
  @known_text = stored_text()
  found = json.try_decode<Study>(@known_text else "")
  if found is none and @known_text is not none { @unread_text = @known_text }
  @work = Work(found else first_study())
}
