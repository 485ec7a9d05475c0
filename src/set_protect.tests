import random
import ./samples

fn Plan.loss(self) -> Loss {
  var loss = Loss {}
  for spot, figure in @board.figures {
    if @is_further(spot) { loss = loss.plus(figure.loss) }
  }

  loss
}

// Every need is met, and the counts of uses and the prices agree with the covers.
fn Plan.is_consistent(self) -> Bool {
  var uses = @uses.map(_ => 0)
  for step in @covers.filter_map(cover => cover).flat_map(cover => cover.steps) {
    uses[step.spot] += 1
  }

  uses == @uses
    and (every need in 0..@needs.size { @is_met(need) })
    and every spot, figure in @board.figures {
      @board.price(spot) == if uses[spot] > 0 { Loss {} } else { figure.loss }
    }
}

test "each pass keeps every count covered and never loses readers more, whatever effort it has" {
  effort = each(0, 300, 3_000, full_effort)
  var rng = random.new(6), gains = [0, 0]
  for _ in 0..300 {
    counts = samples.stack_of(samples.random_parts(edit rng, 5, 5))
    var plan = Plan.new(samples.board_of(counts), 5)
    plan.cover_all(effort)
    for pass in 0..2 {
      before = plan.loss()
      if pass == 0 { plan.give_back_all(effort) } else { plan.trade_all(effort) }
      expect plan.is_consistent() and plan.loss() <= before
      gains[pass] += Int(plan.loss() < before)
    }
  }

  if effort == full_effort { expect gains[0] > 50 and gains[1] > 10 }
}

test "a further blank is in a shift with the count that it names, or with a cell of its tight line" {
  effort = each(0, 3_000, 10_000, 30_000, 100_000)
  var rng = random.new(12)
  for _ in 0..300 {
    counts = samples.stack_of(samples.random_parts(edit rng, 6, 6))
    order: List<Size> = List.filled_by(counts.tables.size, at => at)
    Choice { further, shifts } = choose(counts, counts, order, 5, effort)
    for blank, small in further {
      helpers = Set.of([small] + tight_lines_through(counts, small))
      expect shifts.any(shift => {
        shift.any(change => change.place == blank)
          and shift.any(change => helpers.has(change.place))
      })
    }
  }
}

// The places in those of this place's lines whose small counts would be plainly small by
// themselves.
fn tight_lines_through(counts: Stack, place: Place) -> List<Place> {
  stack.Axis.all.flat_map(axis => {
    line = List.filled_by(counts.last.on(axis) + 1, at => place.moved(axis, at))
    small = line.map(each => counts.at(each)).filter(count => 0 < count < 5)
    if small.sum() - (small.size - 1) < 5 { line } else { [] }
  })
}
