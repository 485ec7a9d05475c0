// Chooses the further cells to blank in a set, so that no small count can be worked out, and no
// line shows it to be small.
//
// Each small count gets a cover, which is a shift that's as cheap as can be found, given the blanks
// so far. A further cell is blank just while some cover uses it, so it can't be worked out either.
// Then each further blank is traded for cheaper ones if it can be. Last, each is given back if the
// counts that lean on it can find other covers among the blanks.
import ./board { Board, Spot }
import ./loss { Loss }
import ./patch { Patcher }
import ./set_secrecy { Change }
import ./shift { Search, Shift, Step }
import ./stack { Place, Stack }

// Each further blank, with the small count that it protects, and shifts that change every blank.
pub data Choice { further: Map<Place, Place>, shifts: List<List<Change>> }

// What each pass may take, which is about a second. Only the largest sets use it all.
const full_effort = 150_000_000

// A patch that fails uses up all that it's allowed, so this keeps ordinary sets quick.
const patch_effort = 1_000_000

// Ties are broken by `order`, which lists the tables, with the whole last.
pub fn choose(
  counts: Stack,
  values: Stack,
  order: [Size],
  minimum: Int,
  effort: Int = full_effort,
) -> Choice {
  var plan = Plan.new(Board.new(counts, values, order), minimum)
  plan.cover_all(effort)
  plan.trade_all(effort)
  plan.give_back_all(effort)
  plan.choice()
}

// For the sake of a small count, some cover has to use one of these figures.
data Need { small: Spot, options: List<Spot> }

// A small count needs a shift of its own. And if a line's small counts add up to too little for any
// of them to be as large as the minimum, it needs one through a figure that isn't small.
fn needs_of(board: Board, is_small: [Bool], minimum: Int) -> List<Need> {
  var needs = List<Need>()
  for spot in 0..is_small.size {
    if is_small[spot] { needs.push(Need { small: spot, options: [spot] }) }
  }

  for span in board.spans {
    for start in 0..is_small.size {
      if span.position(start) > 0 { continue }
      line = span.line(start)
      small = line.first_where(spot => is_small[spot]) else continue
      largest = 1 + line.sum(spot => if is_small[spot] { board.figures[spot].count - 1 } else { 0 })
      if largest >= minimum or is_small[line[line.size - 1]] { continue }
      needs.push(Need { small, options: line.filter(spot => board.figures[spot].count >= minimum) })
    }
  }

  needs
}

data Cover { protects: Spot, steps: List<Step> }

type Plan {
  board: Board,
  is_small: List<Bool>,
  needs: List<Need>,
  needs_at: List<List<Size>>,  // The needs that have each figure as an option.
  covers: List<Cover?> = [],  // One that has been replaced is none, so that the rest don't move.
  covers_at: List<List<Size>>,  // The covers that use each figure, or did.
  uses: List<Int>,  // How many covers use each figure.
  needed_by: Map<Spot, Size> = Map(),  // The need that kept each blank from being given back.
  effort_left: Int = 0,
}

fn Plan.new(take board: Board, minimum: Int) -> Plan {
  is_small = board.figures.map(figure => 0 < figure.count < minimum)
  for spot in 0..is_small.size {
    if is_small[spot] { board.blank(spot) }
  }

  needs = needs_of(board, is_small, minimum)
  var needs_at = is_small.map(_ => List<Size>())
  for at, need in needs {
    for spot in need.options { needs_at[spot].push(at) }
  }

  Plan {
    board,
    needs,
    needs_at,
    covers_at: is_small.map(_ => List<Size>()),
    uses: is_small.map(_ => 0),
    is_small,
  }
}

fn Plan.is_met(self, need: Size) -> Bool { @needs[need].options.any(spot => @uses[spot] > 0) }

fn Plan.is_further(self, spot: Spot) -> Bool { @uses[spot] > 0 and not @is_small[spot] }

fn Plan.hold(edit self, steps: [Step]) {
  @effort_left -= steps.size
  for Step { spot, .. } in steps {
    @uses[spot] += 1
    @board.blank(spot)
  }
}

// Returns the figures that no cover uses any more. They stay blank on the board until `settle`.
fn Plan.release(edit self, steps: [Step]) -> List<Spot> {
  var unused = List<Spot>()
  for Step { spot, .. } in steps {
    @uses[spot] -= 1
    if @uses[spot] == 0 { unused.push(spot) }
  }

  unused
}

fn Plan.settle(edit self, spots: [Spot]) {
  for spot in spots {
    if @uses[spot] == 0 and not @is_small[spot] { @board.show(spot) }
  }
}

fn Plan.record(edit self, take cover: Cover) {
  for step in cover.steps { @covers_at[step.spot].push(@covers.size) }
  @covers.push(cover)
}

// Each need gets an equal share of the effort that's left.
fn Plan.cover_all(edit self, effort: Int) {
  @effort_left = effort
  for need in 0..@needs.size {
    if @is_met(need) { continue }
    Shift { steps, .. } = @cheapest_for(need, none, @effort_left / (@needs.size - need))
      else panic("a count can always rise along with the totals that include it")
    @hold(steps)
    @record(Cover { protects: @needs[need].small, steps })
  }
}

fn Plan.trade_all(edit self, effort: Int) {
  @effort_left = effort
  for at, spot in reverse @further_by_loss() {
    if @effort_left <= 0 { return }
    if @is_further(spot) { @trade(spot, @effort_left / (at + 1)) }
  }
}

fn Plan.give_back_all(edit self, effort: Int) {
  @effort_left = effort
  for at, spot in reverse @further_by_loss() {
    if @effort_left <= 0 { return }
    if @is_further(spot) { @give_back(spot, @effort_left / (at + 1)) }
  }
}

// The passes go through these from the last, which is the most valuable.
fn Plan.further_by_loss(self) -> List<Spot> {
  further = List.filled_by(@uses.size, spot => Int(spot)).filter(spot => @is_further(spot))
  further.sorted_by(spot => @board.figures[spot].loss)
}

// Blanks other cells in this one's place, if readers lose less by those than by the ones that are
// given back.
fn Plan.trade(edit self, blank: Spot, effort: Int) {
  var attempt = @begin_attempt(blank)
  @settle(attempt.unused)
  var limit = Loss {}
  for spot in attempt.unused { limit = limit.plus(@board.price(spot)) }

  @board.forbid(blank)
  for need in attempt.unused.flat_map(spot => @needs_at[spot]) {
    if @is_met(need) { continue }
    Shift { price, steps } =
      @cheapest_for(need, limit, min(effort, @effort_left)) else return @undo_attempt(attempt)
    limit = limit.minus(price)
    @add_cover(edit attempt, need, steps)
  }

  @finish_attempt(attempt)
}

// Only a shift whose figures are all blank costs less than this.
const any_loss: Loss = Loss { cells: 1 }

// Publishes a further blank, if that takes no new ones. Otherwise it notes the need that keeps it.
fn Plan.give_back(edit self, blank: Spot, effort: Int) {
  var attempt = @begin_attempt(blank)
  @board.forbid(blank)
  for need in attempt.unused.flat_map(spot => @needs_at[spot]) {
    if @is_met(need) { continue }
    found = @cheapest_for(need, any_loss, min(effort, @effort_left))
      else @patched_for(need, min(effort, @effort_left))
    Shift { steps, .. } = take found else {
      @needed_by[blank] = need
      return @undo_attempt(attempt)
    }

    @add_cover(edit attempt, need, steps)
  }

  @finish_attempt(attempt)
}

// A try at replacing the covers that use one further blank.
data Attempt {
  blank: Spot,
  old_steps: List<Step>,
  unused: List<Spot>,  // The figures that only the old covers used.
  new_covers: List<Cover> = [],
}

fn Plan.begin_attempt(edit self, blank: Spot) -> Attempt {
  old_steps = @covers_at[blank].filter_map(at => @covers[at]).flat_map(cover => cover.steps)
  unused = @release(old_steps)
  Attempt { blank, old_steps, unused }
}

fn Plan.add_cover(edit self, edit attempt: Attempt, need: Size, take steps: List<Step>) {
  @hold(steps)
  attempt.new_covers.push(Cover { protects: @needs[need].small, steps })
}

fn Plan.undo_attempt(edit self, attempt: Attempt) {
  @hold(attempt.old_steps)
  @settle(@release(attempt.new_covers.flat_map(cover => cover.steps)))
}

fn Plan.finish_attempt(edit self, take attempt: Attempt) {
  for at in @covers_at[attempt.blank] { @covers[at] = none }
  for cover in take attempt.new_covers { @record(cover) }
  @settle(attempt.unused)
}

fn Plan.cheapest_for(edit self, need: Size, limit: Loss?, effort: Int) -> Shift? {
  var search = Search.new(limit, effort)
  for spot in @needs[need].options.sorted_by(spot => @board.price(spot)) {
    search.try_through(@board, spot)
  }

  @effort_left -= effort - search.effort_left
  search.finish()
}

fn Plan.patched_for(edit self, need: Size, effort: Int) -> Shift? {
  allowed = min(effort, patch_effort)
  var patcher = Patcher.new(allowed), found: Shift? = none
  for spot in @needs[need].options {
    found = Shift { price: Loss {}, steps: patcher.shift_through(@board, spot) else continue }
    break
  }

  @effort_left -= allowed - patcher.effort_left
  found
}

fn Plan.meets(self, cover: Cover, need: Size) -> Bool {
  cover.steps.any(step => @needs_at[step.spot].has(need))
}

fn Plan.choice(self) -> Choice {
  figures = @board.figures
  covers = @covers.filter_map(cover => cover)
  var further = Map<Place, Place>()
  for cover in covers {
    for Step { spot, .. } in cover.steps {
      if @is_small[spot] { continue }

      // A search that was short of effort may have missed a cover that the need has found since.
      if @needed_by.get(spot) is some(need) and @meets(cover, need) {
        further[figures[spot].place] = figures[@needs[need].small].place
      } else if not further.has(figures[spot].place) {
        further[figures[spot].place] = figures[cover.protects].place
      }
    }
  }

  shifts = covers.map(cover => cover.steps.map(step => {
    Change { place: figures[step.spot].place, amount: step.flow * figures[step.spot].rising_flow }
  }))

  Choice { further, shifts }
}
