// Random sessions at the page, with the brief's rules read off the screen after every step. The
// model here knows pits by name, and shares no code with the page.
import random
import test_tabs { BrowserTab, css, open_tab, wait }
import ./helpers { choose_from_digs, move_by_keys, pin_pair, pins_of, score, set_aside, shelves }

with test_tabs

const styles: List<Text> = ["Cord-marked", "Punctate", "Zigzag", "Red-banded"]
const names: List<Text> = ["Pit A", "Pit C", "Pit F", "Pit D", "Pit B", "Pit E"]

const counts: List<List<Int>> = [
  [38, 53, 5, 0],
  [0, 0, 23, 95],
  [8, 60, 26, 0],
  [62, 13, 0, 0],
  [0, 21, 41, 5],
  [0, 5, 47, 31],
]

type Step =
  | one_move
  | sort
  | jumble
  | turn_over
  | lower
  | pin
  | unpin
  | set_aside
  | put_back
  | reload

// Each clue is an earlier pit and a later one.
data Model { order: List<Text>, clues: List<(Text, Text)> = [] }

fn counts_of(name: Str) -> List<Int> { counts[names.find(name) else panic("no such pit")] }

fn Model.precedes(self, first: Str, second: Str) -> Bool {
  @clues.any(
    ((earlier, later)) => earlier == first and (later == second or @precedes(later, second))
  )
}

fn Model.is_dated(self) -> Bool { @order.any(a => @order.any(b => @precedes(a, b))) }

fn Model.peaks_and_climbs(self) -> (Int, Int) {
  var peaks = 0, climbs = 0
  for style in 0..styles.size {
    shares = [0] + @order.map(name => counts_of(name)[style] * 10_000 / counts_of(name).sum())
    peaks += (shares.max() else 0)
    for at in 1..shares.size { climbs += max(0, shares[at] - shares[at - 1]) }
  }

  (peaks, climbs)
}

fn Model.expect_shown(self, tab: BrowserTab) {
  expect shelves(tab) == @order
  for at, name in @order {
    found = List.filled_by(styles.size, style => "{counts_of(name)[style]} {styles[style]}")
    expect tab.name_of(css(".shelf:has([aria-label='Look at {name}']) .finds"))
      == found.filter(it => not it.starts_with("0 ")).join(", ")
    expect not @order[at..].any(lower => @precedes(name, lower))
  }

  expect pins_of(tab) == @clues.map(((earlier, later)) => "{earlier} before {later}")
  expect tab.texts(css(".end-label"))
    == if @is_dated() { ["Younger", "Older"] } else { ["Undated end", "Undated end"] }
  (peaks, climbs) = @peaks_and_climbs()
  tenths = peaks * 1000 / climbs
  expect score(tab) == "{tenths / 10}.{tenths % 10}%"
}

// For a step after which the page chooses the order.
fn Model.follow(edit self, tab: BrowserTab) {
  expect shelves(tab).sorted() == @order.sorted()
  @order = shelves(tab)
}

// `name` and `other` are two different pits, for the steps that need them.
fn Model.take_step(edit self, tab: BrowserTab, step: Step, name: Str, other: Str) {
  match step {
    :one_move | :sort => if tab.is_enabled("One move") {
      (_, climbs) = @peaks_and_climbs()
      tab.click(if step == :sort { "Sort the shelves" } else { "One move" })
      wait(10s)
      @follow(tab)
      expect @peaks_and_climbs().1 < climbs
    }
    :jumble => {
      tab.click("Jumble")
      @follow(tab)
    }
    :turn_over => {
      expect tab.is_disabled("Turn over") == @is_dated()
      if @is_dated() { return }
      tab.click("Turn over")
      @order.reverse()
    }
    :lower => if @order.find(name) is some(at) and at + 1 < @order.size {
      move_by_keys(tab, name, 1)
      if not @precedes(@order[at + 1], name) { @order.swap(at, at + 1) }
    }
    :pin => {
      pin_pair(tab, name, other)
      clue: (Text, Text) = (name, other)
      if @clues.has(clue) or @precedes(other, name) { return }
      @clues.push(clue)
      @follow(tab)
    }
    :unpin => if @clues.find_where(clue => clue.0 == name or clue.1 == name) is some(at) {
      (earlier, later) = @clues.remove(at)
      tab.click("Unpin {earlier} before {later}")
    }
    :set_aside => if @order.has(name) and @order.size > 2 {
      set_aside(tab, name)
      @order.retain(it => it != name)
    }
    :put_back => if not @order.has(name) {
      tab.click("Put back {name}")
      expect shelves(tab).filter(it => it != name) == @order
      @order.push(name)
      @follow(tab)
    }
    :reload => tab.reload()
  }
}

test "the rules hold after each step of a random session, and each change can be undone" {
  set_time_limit(240s)
  var rng = random.new(each(1, 2, 3)), model = Model { order: names }, chosen = copy names
  tab = open_tab("/")
  tab.set_reduced_motion(true)
  choose_from_digs(tab, "First Season 6 pits to try by hand")
  var steps = Step.all.flat_map(step => List.filled(4, step))
  rng.shuffle(edit steps)
  for step in steps {
    before = model
    rng.shuffle(edit chosen)
    model.take_step(tab, step, chosen[0], chosen[1])
    wait(1s)
    model.expect_shown(tab)

    // A sort is several changes, and one Undo takes back only its last move.
    if model == before or step == :sort { continue }
    tab.click("Undo")
    before.expect_shown(tab)
    tab.click("Redo")
    model.expect_shown(tab)
  }
}
