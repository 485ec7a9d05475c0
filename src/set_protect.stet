// Chooses the further cells to blank in a set, so that no small count can be worked out, and no
// line shows it to be small.
//
// Each small count gets a cover, which is a shift that's as cheap as can be found, given the blanks
// so far. A further cell is blank just while some cover uses it, so it can't be worked out either.
// Then each further blank is given back, if the counts that lean on it can find other covers.
import ./board { Board, Spot }
import ./loss { Loss }
import ./patch { Patcher }
import ./set_secrecy { Change }
import ./shift { Search, Shift, Step }
import ./stack { Place, Stack }

// Each further blank, with the small count that it protects, and shifts that change every blank.
pub data Choice { further: Map<Place, Place>, shifts: List<List<Change>> }

// What each pass may take, which is about a second. Only the largest sets use it all.
const full_effort = 150_000_000

// A patch that fails uses up all that it's allowed, so this keeps ordinary sets quick.
const patch_effort = 1_000_000

// Ties are broken by `order`, which lists the tables, with the whole last.
pub fn choose(
  counts: Stack,
  values: Stack,
  order: [Size],
  minimum: Int,
  effort: Int = full_effort,
) -> Choice {
  var plan = Plan.new(Board.new(counts, values, order), minimum)
  plan.cover_all(effort)
  plan.give_back(effort, may_trade: true)
  plan.give_back(effort, may_trade: false)
  plan.choice()
}

// For the sake of a small count, some cover has to use one of these figures.
data Need { small: Spot, options: List<Spot> }

// A small count needs a shift of its own. And if a line's small counts add up to too little for any
// of them to be as large as the minimum, it needs one through a figure that isn't small.
fn needs_of(board: Board, is_small: [Bool], minimum: Int) -> List<Need> {
  var needs = List<Need>()
  for spot in 0..is_small.size {
    if is_small[spot] { needs.push(Need { small: spot, options: [spot] }) }
  }

  for span in board.spans {
    for start in 0..is_small.size {
      if span.position(start) > 0 { continue }
      line = span.line(start)
      small = line.first_where(spot => is_small[spot]) else continue
      largest = 1 + line.sum(spot => if is_small[spot] { board.figures[spot].count - 1 } else { 0 })
      if largest >= minimum or is_small[line[line.size - 1]] { continue }
      needs.push(Need { small, options: line.filter(spot => board.figures[spot].count >= minimum) })
    }
  }

  needs
}

data Cover { protects: Spot, steps: List<Step> }

type Plan {
  board: Board,
  is_small: List<Bool>,
  needs: List<Need>,
  needs_at: List<List<Size>>,  // The needs that have each figure as an option.
  covers: List<Cover?> = [],  // One that has been replaced is none, so that the rest don't move.
  covers_at: List<List<Size>>,  // The covers that use each figure, or did.
  uses: List<Int>,  // How many covers use each figure.
  needed_by: Map<Spot, Size> = Map(),  // The need that kept each blank from being given back.
  effort_left: Int = 0,
}

fn Plan.new(take board: Board, minimum: Int) -> Plan {
  is_small = board.figures.map(figure => 0 < figure.count < minimum)
  for spot in 0..is_small.size {
    if is_small[spot] { board.blank(spot) }
  }

  needs = needs_of(board, is_small, minimum)
  var needs_at = is_small.map(_ => List<Size>())
  for at, need in needs {
    for spot in need.options { needs_at[spot].push(at) }
  }

  Plan {
    board,
    needs,
    needs_at,
    covers_at: is_small.map(_ => List<Size>()),
    uses: is_small.map(_ => 0),
    is_small,
  }
}

fn Plan.is_met(self, need: Size) -> Bool { @needs[need].options.any(spot => @uses[spot] > 0) }

fn Plan.is_further(self, spot: Spot) -> Bool { @uses[spot] > 0 and not @is_small[spot] }

fn Plan.hold(edit self, steps: [Step]) {
  @effort_left -= steps.size
  for Step { spot, .. } in steps {
    @uses[spot] += 1
    @board.blank(spot)
  }
}

// Returns the figures that no cover uses any more. They stay blank on the board until `settle`.
fn Plan.release(edit self, steps: [Step]) -> List<Spot> {
  var unused = List<Spot>()
  for Step { spot, .. } in steps {
    @uses[spot] -= 1
    if @uses[spot] == 0 { unused.push(spot) }
  }

  unused
}

fn Plan.settle(edit self, spots: [Spot]) {
  for spot in spots {
    if @uses[spot] == 0 and not @is_small[spot] { @board.show(spot) }
  }
}

fn Plan.record(edit self, take cover: Cover) {
  for step in cover.steps { @covers_at[step.spot].push(@covers.size) }
  @covers.push(cover)
}

// Each need gets an equal share of the effort that's left.
fn Plan.cover_all(edit self, effort: Int) {
  @effort_left = effort
  for need in 0..@needs.size {
    if @is_met(need) { continue }
    Shift { steps, .. } = @cheapest_for(need, none, @effort_left / (@needs.size - need))
      else panic("a count can always rise along with the totals that include it")
    @hold(steps)
    @record(Cover { protects: @needs[need].small, steps })
  }
}

// Only a shift whose figures are all blank costs less than this.
const any_loss: Loss = Loss { cells: 1 }

// Tries to do without each further blank, from the most valuable to the least. A trade blanks other
// cells in its place, if readers lose less by those than by the ones that are given back.
fn Plan.give_back(edit self, effort: Int, may_trade: Bool) {
  @effort_left = effort
  @needed_by.clear()
  further = List.filled_by(@uses.size, spot => Int(spot)).filter(spot => @is_further(spot))
  for at, spot in reverse further.sorted_by(spot => @board.figures[spot].loss) {
    if @effort_left <= 0 { return }
    if @is_further(spot) and @do_without(spot, @effort_left / (at + 1), may_trade) is some(need) {
      @needed_by[spot] = need
    }
  }
}

// Replaces the covers that use a further blank. If it can't, it changes nothing, and returns the
// need that it found no other cover for.
fn Plan.do_without(edit self, blank: Spot, effort: Int, may_trade: Bool) -> Size? {
  old_steps = @covers_at[blank].filter_map(at => @covers[at]).flat_map(cover => cover.steps)
  unused = @release(old_steps)
  var limit = any_loss
  if may_trade {
    @settle(unused)
    limit = Loss {}
    for spot in unused { limit = limit.plus(@board.price(spot)) }
  }

  @board.forbid(blank)
  var new_covers = List<Cover>()
  for need in unused.flat_map(spot => @needs_at[spot]) {
    if @is_met(need) { continue }
    var found = @cheapest_for(need, limit, min(effort, @effort_left))
    if found is none and not may_trade { found = @patched_for(need, min(effort, @effort_left)) }
    Shift { price, steps } = take found else {
      @hold(old_steps)
      @settle(@release(new_covers.flat_map(cover => cover.steps)))
      return need
    }

    limit = limit.minus(price)
    @hold(steps)
    new_covers.push(Cover { protects: @needs[need].small, steps })
  }

  for at in @covers_at[blank] { @covers[at] = none }
  for cover in take new_covers { @record(cover) }
  @settle(unused)
  none
}

fn Plan.cheapest_for(edit self, need: Size, limit: Loss?, effort: Int) -> Shift? {
  var search = Search.new(limit, effort)
  for spot in @needs[need].options.sorted_by(spot => @board.price(spot)) {
    search.try_through(@board, spot)
  }

  @effort_left -= effort - search.effort_left
  search.finish()
}

fn Plan.patched_for(edit self, need: Size, effort: Int) -> Shift? {
  allowed = min(effort, patch_effort)
  var patcher = Patcher.new(allowed), found: Shift? = none
  for spot in @needs[need].options {
    found = Shift { price: Loss {}, steps: patcher.shift_through(@board, spot) else continue }
    break
  }

  @effort_left -= allowed - patcher.effort_left
  found
}

fn Plan.meets(self, cover: Cover, need: Size) -> Bool {
  cover.steps.any(step => @needs_at[step.spot].has(need))
}

fn Plan.choice(self) -> Choice {
  figures = @board.figures
  covers = @covers.filter_map(cover => cover)
  var further = Map<Place, Place>()
  for cover in covers {
    for Step { spot, .. } in cover.steps {
      if @is_small[spot] { continue }

      // A search that was short of effort may have missed a cover that the need has found since.
      if @needed_by.get(spot) is some(need) and @meets(cover, need) {
        further[figures[spot].place] = figures[@needs[need].small].place
      } else if not further.has(figures[spot].place) {
        further[figures[spot].place] = figures[cover.protects].place
      }
    }
  }

  shifts = covers.map(cover => cover.steps.map(step => {
    Change { place: figures[step.spot].place, amount: step.flow * figures[step.spot].rising_flow }
  }))

  Choice { further, shifts }
}
