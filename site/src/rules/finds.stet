// What comes out of the ground: pits, and their counts of each style of pottery.
import json { Json }
import unicode

// A pit's whole assemblage. Shares are whole numbers, so that two fits compare exactly.
pub const whole = 10_000

// Past this, the shelves can't be taken in at a glance, and the search gets slow.
pub const max_pits = 60

pub type Share = Int where 0 <= it <= whole
pub type Count = Int where 0 <= it <= 999_999, "has to be a whole number from 0 to 999,999"
pub type PitId = Int

// The kinds of pot that the page can draw. A style is named by the student, and drawn as one of
// them.
pub table Ware | label: Str {
  corded       | "Cord-marked"
  dotted       | "Punctate"
  zigzag       | "Zigzag"
  banded       | "Red-banded"
  lattice      | "Lattice"
  combed       | "Wave-combed"
  ringed       | "Blue-ringed"
  checked      | "Check-stamped"
  fluted       | "Fluted"
  scaled       | "Fish-scale"
  toothed      | "Wolf-tooth"
  stepped      | "Step-fret"
}

pub Ware is Json

pub data Style { key ware: Ware, name: Text }
pub Style is Json

// There's a count for each style, in the order of the dig's styles.
pub data Pit { key id: PitId, name: Text, counts: List<Count>, is_aside: Bool = false }
pub Pit is Json

pub fn has_distinct_ids(pits: [Pit]) -> Bool {
  claim result == pits.all_distinct(pit => pit.id)

  every j in 0..pits.size {
    every i in 0..j { pits[i].id != pits[j].id }
  }
}

pub fn has_distinct_wares(styles: [Style]) -> Bool {
  every j in 0..styles.size {
    every i in 0..j { styles[i].ware != styles[j].ware }
  }
}

pub spec fn sherds_in(pit: Pit) -> Int { pit.counts.sum(count => Int(count)) }

pub fn Pit.total(self) -> Int {
  claim result == sherds_in(self)

  @counts.sum(count => Int(count))
}

// A pit with no sherds says nothing about fashion, so it waits with those that were set aside.
pub fn Pit.is_shelved(self) -> Bool {
  claim result == (not @is_aside and any count in @counts { count > 0 })

  not @is_aside and @total() > 0
}

pub spec fn exact_share(pit: Pit, style: Int) -> Int {
  if sherds_in(pit) == 0 { 0 } else { (pit.counts.get(style) else 0) * whole / sherds_in(pit) }
}

// How much of this pit's pottery is in one style, rounded down.
pub fn Pit.share(self, style: Int) -> Share {
  claim result == exact_share(self, style)

  total = @total()
  if total == 0 { 0 } else { @counts[style] * whole / total }
}

pub spec fn exact_column(pits: [Pit], style: Int) -> [Int] {
  pits.map(pit => exact_share(pit, style))
}

// One style's share of each pit.
pub fn column(pits: [Pit], style: Int) -> List<Share> {
  claim result == exact_column(pits, style)

  pits.map(pit => pit.share(style))
}

fn is_name_of_totals(name: Str) -> Bool {
  name.lower_ascii() is "total" | "totals" | "sum" | "subtotal" | "grand total"
}

// Says what's wrong if a name is blank, is there twice, whatever its capitals, or is that of a
// spreadsheet's totals. A dig that was saved with its totals can still be edited, so those are let
// off if they're among the names that it `had`.
pub fn naming_problem(names: [Text], noun: Str, had: [Text] = []) -> Text? {
  var seen = Set<Text>()
  for name in names {
    if name.is_blank() { return "Every {noun} needs a name." }
    if not seen.add(unicode.name_key(name)) { return "Two {noun}s can't both be called {name}." }

    // Totals would pass for one more pit or style, and skew the order.
    if is_name_of_totals(name) and not had.has(name) {
      return "Leave out the totals, or they'd be taken for a {noun}."
    }
  }

  none
}

expect Pit { id: 0, name: "Well", counts: [1, 2] }.share(1) == 6666
expect Pit { id: 0, name: "Well", counts: [0, 0] }.share(1) == 0
