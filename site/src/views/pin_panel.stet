// Where the student pins one pit as earlier than another.
import icons { Icon }
import ../bench
import ../rules/finds { PitId }
import ../rules/pins { Pin }

fn sentence(pin: Pin) -> Text {
  "{bench.dig.name_of(pin.earlier)} before {bench.dig.name_of(pin.later)}"
}

// Returns the reason if it's refused.
fn try_to_pin(pin: Pin) -> Text? {
  if pin.earlier == pin.later { return "Choose two different pits." }
  if bench.dig.pins.has(pin) { return "That pair is already pinned." }
  bench.pin(pin, "You pinned {sentence(pin)}").refusal
}

fn unpin(pin: Pin) { bench.unpin(pin, "You unpinned {sentence(pin)}") }

pub view PinPanel() {
  <section class="panel" aria-label="Dating clues" tabindex="-1">
    <h2>"Dating clues"</h2>
    if bench.dig.pins.is_empty() {
      <p>
        "A spindle looks as good upside down, so the pottery can't say which end came first. Pin a pair that you know."
      </p>
    } else {
      <ul class="pins">
        for pin in bench.dig.pins key (pin.earlier, pin.later) { <PinRow pin={pin}/> }
      </ul>
      if not bench.dig.is_dated() {
        <p>"These pins don't link two pits on the shelves, so they date neither end."</p>
      }
    }
    if not bench.study.field_note.is_empty() {
      <p class="field-note"><small>"From the field notes"</small>{bench.study.field_note}</p>
    }
    // The form starts over if a pit that it may have chosen is renamed or replaced.
    <PinForm key={bench.dig.pits.map(pit => "{pit.id} {pit.name}").sorted().join("\n")}/>
  </section>
}

view PinRow(pin: Pin) {
  <li>
    <Icon name={icons.pin}/>
    <span>{sentence(pin)}</span>
    <button class="ghost icon small end" aria-label="Unpin {sentence(pin)}" on.click={unpin(pin)}>
      <Icon name={icons.x}/>
    </button>
  </li>
}

view PinForm() {
  var earlier: PitId? = none
  var later: PitId? = none
  var problem: Text? = none

  task forget_problem {
    restart on @earlier, @later, bench.dig.pins

    @problem = none
  }

  fn submit() {
    (some(first), some(second)) = (@earlier, @later) else {
      @problem = "Choose an earlier pit and a later one."
      return
    }

    @problem = try_to_pin(Pin { earlier: first, later: second })
    if @problem is none { (@earlier, @later) = (none, none) }
  }

  <form on.submit={submit()}>
    <PitChoice label="Earlier" chosen={edit @earlier}/>
    <PitChoice label="Later" chosen={edit @later}/>
    <button>"Pin"</button>
  </form>
  if @problem is some(problem) { <p class="danger" role="alert">{problem}</p> }
}

view PitChoice(label: Str, edit chosen: PitId?) {
  <label>
    {label}
    <select value={edit @chosen}>
      <option value="">"Choose…"</option>
      for pit in bench.dig.pits.sorted_by(it => it.name) {
        <option value="{pit.id}">{pit.name}</option>
      }
    </select>
  </label>
}
