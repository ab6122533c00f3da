// Writes out the sequence for a report, which runs from the bottom shelf up.
import unicode
import ./dig { Dig }
import ./finds { Pit }
import ./fit
import ./leeway
import ./misfits { Verdict }

// `verdict` and `is_settled` are what the page is showing, so that the file can't differ from it.
pub fn write(title: Str, dig: Dig, verdict: Verdict, is_settled: Bool) -> Text {
  lines(title, dig, verdict, is_settled).map(line => "{on_one_line(line)}\n").join("")
}

fn lines(title: Str, dig: Dig, verdict: Verdict, is_settled: Bool) -> List<Text> {
  [heading(title, dig), fit_line(dig, is_settled)]
    + numbered(dig, verdict)
    + dig.unshelved().map(pit => "Not in the order: {pit.name}")
    + dig.pins.map(pin => "Pinned: {dig.name_of(pin.earlier)} before {dig.name_of(pin.later)}")
}

// Without a dating clue, neither end may be labeled older, here any more than on the page.
fn heading(title: Str, dig: Dig) -> Text {
  if dig.is_dated() {
    "{title}, from oldest to youngest"
  } else {
    "{title}, in order, with neither end dated"
  }
}

fn fit_line(dig: Dig, is_settled: Bool) -> Text {
  "Fit: {fit.percent(dig.score())}{if is_settled { "" } else { " (not settled)" }}"
}

fn numbered(dig: Dig, verdict: Verdict) -> List<Text> {
  pits = dig.shelved().reversed()
  marks = leeway.marks(pits, dig.styles.size, dig.pins)
  List.filled_by(pits.size, at => {
    swaps_with = if marks.get(at) == true { pits.get(at + 1) } else { none }
    "{at + 1}. {pits[at].name}{doubts(pits[at], verdict, swaps_with)}"
  })
}

fn doubts(pit: Pit, verdict: Verdict, swaps_with: read Pit?) -> Text {
  var found = List<Text>()
  if verdict.loose.any(misfit => misfit.id == pit.id) {
    found.push("shaken loose")
  } else if verdict.may_be_chance.any(misfit => misfit.id == pit.id) {
    found.push("may be chance")
  }

  if swaps_with is some(next) { found.push("could swap with {next.name}") }
  if found.is_empty() { "" } else { " ({found.join("; ")})" }
}

// A name from a spreadsheet may have line breaks, and its second half could pass for another pit.
fn on_one_line(line: Str) -> Text {
  unicode.split_where(line, is_line_break).filter(part => not part.is_empty()).join(" ")
}

fn is_line_break(c: Char) -> Bool { c is '\n'..='\r' | '\u{85}' | '\u{2028}' | '\u{2029}' }
