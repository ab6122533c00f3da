// Looks for a better order. It only proposes one, and `Dig.improve` decides whether it's kept.
//
// A column that starts and ends at nothing falls as far as it climbs. So the total climb is half
// the sum of the differences between neighboring pits, and a move can be judged by its few new
// joins.
import random
import ./dig { Dig }
import ./finds { Pit, PitId }
import ./pins { Pin, honor }

pub type Change = lifted(PitId) | shifted(pits: Int) | turned(pits: Int) | rebuilt
pub data Proposal { order: List<PitId>, change: Change }

// Lifts out the run from `start` up to `end`, and puts it back under `to` of the other pits.
data Move { start: Int, end: Int, to: Int, is_turned: Bool }

// The shelved pits, and what the search needs to know of them. An order lists places in `pits`.
type Puzzle {
  pits: List<Pit>,
  pins: List<Pin>,
  places: Map<PitId, Int>,
  // The last row and column are for the nothing that lies beyond each end.
  differences: List<List<Int>>,
}

// Returns none if it finds nothing better, which doesn't show that there's nothing better.
pub fn propose(dig: Dig) -> Proposal? {
  puzzle = Puzzle(dig)
  current = List.filled_by(puzzle.pits.size, place => Int(place))
  if puzzle.next_move(current) is some(move) {
    return Proposal { order: puzzle.ids(move.applied_to(current)), change: puzzle.describe(move) }
  }

  fresh = puzzle.best_fresh_start()
  if puzzle.length(fresh) >= puzzle.length(current) { return none }
  Proposal { order: puzzle.ids(fresh), change: :rebuilt }
}

fn Puzzle.new(dig: Dig) -> Puzzle {
  pits = dig.shelved()
  var places = Map<PitId, Int>()
  for place, pit in pits { places[pit.id] = place }

  var rows = pits.map(pit => List.filled_by(dig.styles.size, style => Int(pit.share(style))))
  rows.push(List.filled(dig.styles.size, 0))
  differences = rows.map(a => rows.map(b => difference(a, b)))
  Puzzle { pits, pins: dig.shelf_pins(), places, differences }
}

fn difference(a: [Int], b: [Int]) -> Int {
  var total = 0
  for style, share in a { total += (share - b[style]).abs() }
  total
}

fn Puzzle.ids(self, order: [Int]) -> List<PitId> { order.map(place => @pits[place].id) }

fn Puzzle.place_of(self, id: PitId) -> Int {
  @places.get(id) else panic("only shelved pits are in a puzzle")
}

fn Puzzle.describe(self, move: Move) -> Change {
  size = move.end - move.start
  if size == 1 { return :lifted(@pits[move.start].id) }
  if move.is_turned { :turned(size) } else { :shifted(size) }
}

// What lies above and below the gap that's under `gap` pits.
fn Puzzle.around(self, order: [Int], gap: Int) -> (Int, Int) {
  (order.get(gap - 1) else @pits.size, order.get(gap) else @pits.size)
}

fn Puzzle.length(self, order: [Int]) -> Int {
  var total = 0
  for gap in 0..=order.size {
    (above, below) = @around(order, gap)
    total += @differences[above][below]
  }

  total
}

// What it adds to the length to put a run with these two ends in a gap.
fn Puzzle.cost(self, order: [Int], gap: Int, top: Int, bottom: Int) -> Int {
  (above, below) = @around(order, gap)
  @differences[above][top] + @differences[bottom][below] - @differences[above][below]
}

fn Puzzle.allows(self, order: [Int]) -> Bool {
  var depths = List.filled(order.size, 0)
  for depth, place in order { depths[place] = depth }
  @pins.all(pin => depths[@place_of(pin.earlier)] > depths[@place_of(pin.later)])
}

fn Move.applied_to(self, order: [Int]) -> List<Int> {
  var run: List<Int> = order[@start..@end]
  if @is_turned { run.reverse() }
  others = order[..@start] + order[@end..]
  others[..@to] + run + others[@to..]
}

// One pit at a time is easiest to follow, so runs are moved only when that no longer helps.
fn Puzzle.next_move(self, order: [Int]) -> Move? {
  @best_move(order, longest_run: 1) else @best_move(order, longest_run: order.size)
}

fn Puzzle.best_move(self, order: [Int], longest_run: Int) -> Move? {
  var best: Move? = none, best_gain = 0
  for start in 0..order.size {
    for end in start + 1..=min(start + longest_run, order.size) {
      (move, gain) = @best_gap(order, start, end, to_beat: best_gain) else continue
      (best, best_gain) = (some(move), gain)
    }
  }

  best
}

// The best move for one run, and its gain, if that's more than `to_beat`.
fn Puzzle.best_gap(self, order: [Int], start: Int, end: Int, to_beat: Int) -> (Move, Int)? {
  others = order[..start] + order[end..]
  saved = @cost(others, start, order[start], order[end - 1])
  var best: Move? = none, best_gain = to_beat
  for is_turned in [false, true] {
    (top, bottom) = if is_turned {
      (order[end - 1], order[start])
    } else {
      (order[start], order[end - 1])
    }

    for to in 0..=others.size {
      gain = saved - @cost(others, to, top, bottom)
      if gain <= best_gain { continue }
      move = Move { start, end, to, is_turned }
      if @allows(move.applied_to(order)) { (best, best_gain) = (some(move), gain) }
    }
  }

  (try best, best_gain)
}

// Small moves can get stuck, above all when the stack is upside down but for one pinned pair. So
// this sorts it out of sight from other beginnings. They're the same each time, so that a table
// which has settled stays settled.
fn Puzzle.best_fresh_start(self) -> List<Int> {
  var best = @sorted_from(@pits.reversed())
  var rng = random.new(1899), wish = @pits.sorted_by(pit => pit.id)

  // A large table gets fewer tries, since each takes far longer.
  tries = if @pits.size <= 16 { 16 } else if @pits.size <= 32 { 6 } else { 1 }
  for _ in 0..tries {
    rng.shuffle(edit wish)
    order = @sorted_from(wish)
    if @length(order) < @length(best) { best = order }
  }

  best
}

fn Puzzle.sorted_from(self, wish: [Pit]) -> List<Int> {
  allowed = honor(wish, @pins) else panic("a dig's pins never contradict each other")
  var order = allowed.map(pit => @place_of(pit.id))
  while @next_move(order) is some(move) { order = move.applied_to(order) }
  order
}
