// Invented digs to practice on.
import json { Json }
import ./rules/dig { Dig }
import ./rules/finds { Count }
import ./rules/sheet

// A dig, with the words that introduce it.
pub data Study { title: Text, field_note: Text = "", dig: Dig }
pub Study is Json

const heron_fen_counts: Str = embed "samples/heron_fen.csv"
const six_pits_counts: Str = embed "samples/six_pits.csv"
const salt_road_counts: Str = embed "samples/salt_road.csv"

pub table Sample | title: Str      | blurb: Str                     | counts: Str {
  six_pits       | "First Season"  | "6 pits to try by hand"        | six_pits_counts
  heron_fen      | "Heron Fen"     | "13 pits, one of them odd"     | heron_fen_counts
  salt_road      | "The Salt Road" | "20 pits from a desert survey" | salt_road_counts
}

table field_note(sample: Sample) -> Str {
  :six_pits  => "Pit B was dug through the fill of Pit A."
  :heron_fen => "The shaft of the Well cuts through the floor of the Kiln."
  :salt_road => "The Watchtower was built on top of the silted-up Cistern."
}

pub fn Sample.study(self) -> Study {
  dig = sheet.read(@counts) catch _ { panic("the samples are tested") }
  Study { title: @title, field_note: field_note(self), dig }
}

pub fn blank_study() -> Study {
  var dig = Dig([], [])
  for _ in 0..4 { dig.add_style() }
  for _ in 0..6 { dig.add_pit() }
  Study { title: "Untitled", dig }
}

// Whether it has counts, names or pins that couldn't be had again by opening a sample.
pub fn Study.has_own_work(self) -> Bool {
  originals = Sample.all.map(sample => sample.study()) + [blank_study()]
  not @dig.pins.is_empty() or not originals.any(original => have_same_entries(original.dig, @dig))
}

fn have_same_entries(a: Dig, b: Dig) -> Bool { a.styles == b.styles and entries(a) == entries(b) }

fn entries(dig: Dig) -> List<(Text, List<Count>)> {
  dig.pits.map(pit => (pit.name, pit.counts)).sorted()
}
