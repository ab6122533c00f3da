// Writes out the sequence for a report, which runs from the bottom shelf up.
import unicode
import ./dig { Dig, on_shelves }
import ./finds { Pit }
import ./fit
import ./leeway { could_swap }
import ./misfits { Verdict }

// `verdict` and `is_settled` are what the page is showing, so that the file can't differ from it.
pub fn write(title: Str, dig: Dig, verdict: Verdict, is_settled: Bool) -> Text {
  lines(title, dig, verdict, is_settled).map(line => "{on_one_line(line)}\n").join("")
}

fn lines(title: Str, dig: Dig, verdict: Verdict, is_settled: Bool) -> List<Text> {
  spec rising = on_shelves(dig.pits).reversed()
  spec others = dig.pits.filter(pit => not pit.is_shelved())

  // Each pit has one line, and so has each pin, and there's none to spare.
  claim is_permutation(rising + others, dig.pits)
  claim result.size == 2 + dig.pits.size + dig.pins.size
  claim result[0] == heading(title, dig) and result[1] == fit_line(dig, is_settled)
  claim every at in 0..rising.size { is_numbered(result[2 + at], rising, at, dig, verdict) }
  claim every at, pit in others {
    result[2 + rising.size + at] == "Not in the order: {pit.name}"
  }

  claim every at, pin in dig.pins {
    every a in dig.pits {
      every b in dig.pits {
        if a.id == pin.earlier and b.id == pin.later {
          result[2 + dig.pits.size + at] == "Pinned: {a.name} before {b.name}"
        }
      }
    }
  }

  [heading(title, dig), fit_line(dig, is_settled)]
    + numbered(dig, verdict)
    + dig.unshelved().map(pit => "Not in the order: {pit.name}")
    + dig.pins.map(pin => "Pinned: {dig.name_of(pin.earlier)} before {dig.name_of(pin.later)}")
}

// Without a dating clue, neither end may be labeled older, here any more than on the page.
fn heading(title: Str, dig: Dig) -> Text {
  claim (result == "{title}, from oldest to youngest") == dig.is_dated()
  claim dig.is_dated() or result == "{title}, in order, with neither end dated"

  if dig.is_dated() {
    "{title}, from oldest to youngest"
  } else {
    "{title}, in order, with neither end dated"
  }
}

fn fit_line(dig: Dig, is_settled: Bool) -> Text {
  spec figure = "Fit: {dig.score() / 10}.{dig.score() % 10}%"
  claim if is_settled { result == figure } else { result == "{figure} (not settled)" }

  "Fit: {fit.percent(dig.score())}{if is_settled { "" } else { " (not settled)" }}"
}

// The line for the pit that's `at` shelves above the bottom one.
spec fn is_numbered(line: Str, rising: [Pit], at: Int, dig: Dig, verdict: Verdict) -> Bool {
  require 0 <= at < rising.size

  pit = rising[at]
  if at + 1 < rising.size and could_swap(pit, rising[at + 1], dig.styles.size, dig.pins) {
    line == "{at + 1}. {pit.name}{doubts(pit, verdict, rising[at + 1].name)}"
  } else {
    line == "{at + 1}. {pit.name}{doubts(pit, verdict, none)}"
  }
}

fn numbered(dig: Dig, verdict: Verdict) -> List<Text> {
  spec rising = on_shelves(dig.pits).reversed()
  claim result.size == rising.size
  claim every at, line in result { is_numbered(line, rising, at, dig, verdict) }

  pits = dig.shelved().reversed()
  marks = leeway.marks(pits, dig.styles.size, dig.pins)
  List.filled_by(pits.size, at => {
    swaps_with: Str? = if marks.get(at) == true { pits[at + 1].name } else { none }
    "{at + 1}. {pits[at].name}{doubts(pits[at], verdict, swaps_with)}"
  })
}

fn doubts(pit: Pit, verdict: Verdict, swaps_with: Str?) -> Text {
  spec is_loose = any misfit in verdict.loose { misfit.id == pit.id }
  spec may_be_chance = any misfit in verdict.may_be_chance { misfit.id == pit.id }
  claim match swaps_with {
    some(next) if is_loose => result == " (shaken loose; could swap with {next})"
    some(next) if may_be_chance => result == " (may be chance; could swap with {next})"
    some(next) => result == " (could swap with {next})"
    none if is_loose => result == " (shaken loose)"
    none if may_be_chance => result == " (may be chance)"
    none => result == ""
  }

  var found = List<Text>()
  if verdict.loose.any(misfit => misfit.id == pit.id) {
    found.push("shaken loose")
  } else if verdict.may_be_chance.any(misfit => misfit.id == pit.id) {
    found.push("may be chance")
  }

  if swaps_with is some(next) { found.push("could swap with {next}") }
  if found.is_empty() { "" } else { " ({found.join("; ")})" }
}

// A name from a spreadsheet may have line breaks, and its second half could pass for another pit.
fn on_one_line(line: Str) -> Text {
  unicode.split_where(line, is_line_break).filter(part => not part.is_empty()).join(" ")
}

fn is_line_break(c: Char) -> Bool { c is '\n'..='\r' | '\u{85}' | '\u{2028}' | '\u{2029}' }
