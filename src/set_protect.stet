// Chooses the further cells to blank in a set, so that no small count can be worked out, and no
// line shows it to be small.
//
// Each small count gets a cover, which is a shift that's as cheap as can be found, given the blanks
// so far. A further cell is blank just while some cover uses it, so it can't be worked out either.
import ./board { Board, Spot }
import ./cycle { Loss }
import ./set_secrecy { Change }
import ./shift { Search, Shift, Step }
import ./stack { Place, Stack }

// Each further blank, with the small count that it protects, and shifts that change every blank.
pub data Choice { further: Map<Place, Place>, shifts: List<List<Change>> }

// This takes about a second. Only the largest sets use it all.
const full_effort = 150_000_000

// Ties are broken by `order`, which lists the tables, with the whole last.
pub fn choose(
  counts: Stack,
  values: Stack,
  order: [Size],
  minimum: Int,
  effort: Int = full_effort,
) -> Choice {
  var plan = Plan.new(Board.new(counts, values, order), minimum)
  plan.cover_all(effort)
  plan.choice()
}

// For the sake of a small count, some cover has to use one of these figures.
data Need { small: Spot, options: List<Spot> }

// A small count needs a shift of its own. And if a line's small counts add up to too little for any
// of them to be as large as the minimum, it needs one through a figure that isn't small.
fn needs_of(board: Board, is_small: [Bool], minimum: Int) -> List<Need> {
  var needs = List<Need>()
  for spot in 0..is_small.size {
    if is_small[spot] { needs.push(Need { small: spot, options: [spot] }) }
  }

  for span in board.spans {
    for start in 0..is_small.size {
      if span.position(start) > 0 { continue }
      line = span.line(start)
      small = line.first_where(spot => is_small[spot]) else continue
      largest = 1 + line.sum(spot => if is_small[spot] { board.figures[spot].count - 1 } else { 0 })
      if largest >= minimum or is_small[line[line.size - 1]] { continue }
      needs.push(Need { small, options: line.filter(spot => board.figures[spot].count >= minimum) })
    }
  }

  needs
}

data Cover { protects: Spot, steps: List<Step> }

type Plan {
  board: Board,
  is_small: List<Bool>,
  needs: List<Need>,
  covers: List<Cover> = [],
  uses: List<Int>,  // How many covers use each figure.
  effort_left: Int = 0,
}

fn Plan.new(take board: Board, minimum: Int) -> Plan {
  is_small = board.figures.map(figure => 0 < figure.count < minimum)
  for spot in 0..is_small.size {
    if is_small[spot] { board.blank(spot) }
  }

  needs = needs_of(board, is_small, minimum)
  Plan { board, needs, uses: is_small.map(_ => 0), is_small }
}

fn Plan.is_met(self, need: Need) -> Bool { need.options.any(spot => @uses[spot] > 0) }

// Each need gets an equal share of the effort that's left.
fn Plan.cover_all(edit self, effort: Int) {
  @effort_left = effort
  for at in 0..@needs.size {
    if @is_met(@needs[at]) { continue }
    Shift { steps, .. } = @cheapest_for(at, none, @effort_left / (@needs.size - at))
      else panic("a count can always rise along with the totals that include it")
    for step in steps {
      @uses[step.spot] += 1
      @board.blank(step.spot)
    }

    @covers.push(Cover { protects: @needs[at].small, steps })
  }
}

fn Plan.cheapest_for(edit self, need: Size, limit: Loss?, effort: Int) -> Shift? {
  var search = Search.new(limit, effort)
  for spot in @needs[need].options.sorted_by(spot => @board.price(spot)) {
    search.try_through(@board, spot)
  }

  @effort_left -= effort - search.effort_left
  search.finish()
}

fn Plan.choice(self) -> Choice {
  figures = @board.figures
  var further = Map<Place, Place>()
  for cover in @covers {
    for Step { spot, .. } in cover.steps {
      if not @is_small[spot] { further[figures[spot].place] = figures[cover.protects].place }
    }
  }

  shifts = @covers.map(cover => cover.steps.map(step => {
    Change { place: figures[step.spot].place, amount: step.flow * figures[step.spot].rising_flow }
  }))

  Choice { further, shifts }
}
