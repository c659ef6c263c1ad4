// Finds ways to move a phrase's words or runs so that each run has parts of the right classes.
// That rules out nearly all of the wrong ways, and the caller tries those that are left.
import ../puzzle/corpus { positions }
import ../solving/budget { Budget }
import ../solving/role_order { all_orders }

// The class of each of a phrase's parts, and the classes that each run needs, in the right order.
pub data Pattern { parts: List<Size>, runs: List<List<Size>> }

// The positions of the phrase's parts, in their new order.
pub type Move = List<Size>

// The positions of the parts that are written together.
pub type Word = List<Size>

fn span(start: Size, size: Size) -> List<Size> { List.filled_by(size, at => start + at) }

// Cuts the phrase into its runs, as if they'd been written in this order.
fn Pattern.cut(self, written: [Size]) -> List<List<Size>>? {
  var runs = List.filled(written.size, List<Size>()), start: Size = 0
  for run in written {
    size = @runs[run].size
    if @parts[start..start + size].sorted() != @runs[run].sorted() { return none }
    runs[run] = span(start, size)
    start += size
  }

  runs
}

// A move of whole runs, and how many of them begin inside a word.
pub data RunMove { move: Move, cuts_in_words: Size }

// Those that cut the fewest words come first, and then those that part the fewest neighbors.
pub fn Pattern.run_moves(self, words: [Word], edit budget: Budget) -> List<RunMove> {
  word_starts = Set.of(words.map(word => word[0]))
  var found = List<RunMove>()
  for written in all_orders(@runs.size) {
    budget.spend(1)
    runs = @cut(written) else continue
    cuts_in_words = runs.count(run => not word_starts.has(run[0]))
    found.push(RunMove { move: runs.flatten(), cuts_in_words })
  }

  found.sorted_by(each => (each.cuts_in_words, breaks_in(each.move)))
}

fn breaks_in(move: Move) -> Size {
  positions(move.size).count(at => at > 0 and move[at] != move[at - 1] + 1)
}

// What a word takes up: a run's room for a part, or the step from a run into the next.
type Need = part(run: Size, class: Size) | crossing(run: Size)

// The runs, while words are being put in them.
type Layout { parts: List<Size>, run_at: List<Size>, run_starts: List<Size>, room: Map<Need, Int> }

fn Layout.of(pattern: Pattern, may_cross: Bool) -> Layout {
  var layout = Layout { parts: pattern.parts, run_at: [], run_starts: [], room: Map() }
  for run, classes in pattern.runs {
    layout.run_starts.push(layout.run_at.size)
    layout.run_at.grow_by(classes.size, run)
    for class in classes { layout.room.increment(:part(run, class)) }
    if may_cross { layout.room.increment(:crossing(run)) }
  }

  layout
}

// Order is free within a run, so a word only has to be tried where it would cover a run's start.
fn Layout.starts_for(self, word: Word) -> List<Size> {
  starts = @run_starts.flat_map(first => positions(min(word.size, first + 1)).map(n => first - n))
  Set.of(starts.filter_map(start => Size.of(start)))
    .keys()
    .filter(start => start + word.size <= @parts.size)
}

fn Layout.needs(self, word: Word, start: Size) -> List<Need> {
  var needs = List<Need>()
  for at, part in word { needs.push(:part(@run_at[start + at], @parts[part])) }
  for run in @run_at[start]..@run_at[start + word.size - 1] { needs.push(:crossing(run)) }
  needs
}

fn Layout.remove(edit self, word: Word, start: Size) {
  for need in @needs(word, start) { @room.increment(need) }
}

// Returns false, and leaves the word out, if there's no room for it.
fn Layout.put(edit self, word: Word, start: Size) -> Bool {
  needs = @needs(word, start)
  for need in needs { @room.get_or_insert(need, 0) -= 1 }
  has_room = needs.all(need => @room[need] >= 0)
  if not has_room { @remove(word, start) }
  has_room
}

// A word, and where it could start if it were the first to be put in.
type Options { word: Word, starts: List<Size> }

// It leaves the layout as empty as it found it.
fn Layout.options_for(edit self, word: Word) -> Options {
  var starts = List<Size>()
  for start in @starts_for(word) {
    if not @put(word, start) { continue }
    @remove(word, start)
    starts.push(start)
  }

  Options { word, starts }
}

// The words, partway through being shared out among the runs.
type Sharing {
  layout: Layout,
  words: List<Options>,
  // For each word that's in the layout, which of its starts it has.
  chosen: List<Size> = [],
  // Which start the next word tries next.
  next: Size = 0,
}

fn Sharing.of(pattern: Pattern, words: [Word], may_cross: Bool) -> Sharing {
  var layout = Layout.of(pattern, may_cross), options = List<Options>()
  for word in words { options.push(layout.options_for(word)) }

  // A dead end shows soonest if the words with no choice go first, and then the longest.
  options.sort_by(each => (each.starts.size > 1, -each.word.size))
  Sharing { layout, words: options }
}

fn Sharing.is_complete(self) -> Bool { @chosen.size == @words.size }

fn Sharing.has_start_left(self) -> Bool { @next < @words[@chosen.size].starts.size }

fn Sharing.try_next_start(edit self) {
  options = @words[@chosen.size]
  if @layout.put(options.word, options.starts[@next]) {
    @chosen.push(replace(edit @next, 0))
  } else {
    @next += 1
  }
}

// Takes the last word out, so that it can try its other starts. Returns false if none is in.
fn Sharing.back_up(edit self) -> Bool {
  last = @chosen.pop() else return false
  options = @words[@chosen.size]
  @layout.remove(options.word, options.starts[last])
  @next = last + 1
  true
}

// Words that share a run keep the order that they were written in.
fn Sharing.move(self) -> Move {
  positions(@words.size)
    .sorted_by(at => {
      Options { word, starts } = @words[at]
      start = starts[@chosen[at]]
      (@layout.run_at[start], @layout.run_at[start + word.size - 1], word[0])
    })
    .flat_map(at => @words[at].word)
}

// Words of the same classes leave the same room in many ways, so each room is only explored once.
type DeadEnds { rooms: Set<List<Int>> = Set(), is_closed: Bool = false }

fn DeadEnds.has(self, room: List<Int>) -> Bool { @rooms.has(room) }

fn DeadEnds.add(edit self, room: List<Int>) {
  if not @is_closed { @rooms.add(room) }
}

// A move that's complete may fail where its like would fit, so no room is blamed after that.
fn DeadEnds.close(edit self) { @is_closed = true }

// Tries each way to share the words out among the runs, until one fits or the budget is spent. A
// run only ends inside a word if the word `may_cross` into the next.
pub fn Pattern.word_move(
  self,
  words: [Word],
  may_cross: Bool,
  edit budget: Budget,
  fits: fn(Move, edit Budget) -> Bool,
) -> Move? {
  budget.spend(@runs.size * (words.map(word => word.size).max() else 0))
  if budget.is_spent() { return none }
  var sharing = Sharing.of(self, words, may_cross), dead_ends = DeadEnds {}
  while not budget.is_spent() {
    room = sharing.layout.room.values()
    if sharing.is_complete() {
      move = sharing.move()
      if fits(move, edit budget) { return move }
      dead_ends.close()
    } else if sharing.has_start_left() and not dead_ends.has(room) {
      sharing.try_next_start()
      continue
    }

    budget.spend(sharing.next + room.size)
    dead_ends.add(room)
    if not sharing.back_up() { return none }
  }

  none
}

test "words that are alike aren't shared out in every way" {
  // No word of two parts can fill a run of five, unless it crosses into the next.
  pattern = Pattern { parts: List.filled(30, 0), runs: List.filled(6, List.filled(5, Size(0))) }
  words = positions(15).map(at => span(2 * at, 2))
  var budget = Budget { steps: 100_000 }
  expect pattern.word_move(words, false, edit budget, (_, edit _left) => true) is none
  expect pattern.word_move(words, true, edit budget, (_, edit _left) => true) is not none
}

test "each way to share out the words is offered, until one fits" {
  pattern = Pattern { parts: [0, 0, 0], runs: [[0], [0], [0]] }
  wanted = each(all_orders(3))
  var budget = Budget { steps: 1000 }
  expect pattern.word_move(
    [[0], [1], [2]],
    false,
    edit budget,
    (move, edit _left) => move == wanted,
  ) == wanted
}
