import random
import ./samples { board_of }
import ./request { Count }

fn cheapest(board: Board, target: Spot, limit: Loss? = none, effort: Int = 1_000_000) -> Shift? {
  var search = Search.new(limit, effort)
  search.try_through(board, target)
  search.finish()
}

fn price_of(board: Board, steps: [Step]) -> Loss {
  var price = Loss {}
  for step in steps { price = price.plus(board.price(step.spot)) }
  price
}

// Tries every box with a corner at the target.
fn cheapest_box(board: Board, target: Spot) -> Loss? {
  var boxes: List<List<Step>> = [
    [Step { spot: target, flow: 1 }],
    [Step { spot: target, flow: -1 }],
  ]
  for span in board.spans {
    others = span.line(target).filter(spot => spot != target)
    boxes = boxes.flat_map(box => others.map(other => {
      box + box.map(step => Step { spot: step.spot + other - target, flow: -step.flow })
    }))
  }

  boxes
    .filter(box => box.all(step => board.allows(step.spot, step.flow)))
    .map(box => price_of(board, box))
    .min()
}

test "a shift keeps every line adding up, and costs no more than any box" {
  var rng = random.new(1), cheaper = 0
  for _ in 0..1000 {
    var board = board_of(samples.stack_of(samples.random_parts(edit rng, 5, 5)))
    for spot in 0..board.figures.size {
      if rng.below(3) == 0 { board.blank(spot) }
    }

    target = rng.below(board.figures.size)
    if board.figures[target].count == 0 { continue }
    Shift { price, steps } = cheapest(board, target) else panic("no shift")
    flows = Map.of(steps, step => (step.spot, step.flow))
    expect flows.size == steps.size and flows.has(target) and price == price_of(board, steps)
    for spot, flow in flows {
      figure = board.figures[spot]
      expect figure.count > 0 and figure.count + flow * figure.rising_flow > 0
      for span in board.spans {
        expect span.line(spot).sum(other => flows.get(other) else 0) == 0
      }
    }

    box = cheapest_box(board, target) else panic("no box")
    expect price <= box and cheapest(board, target, price) is none
    cheaper += Int(price < box)
  }

  expect cheaper > 20
}

test "a longer cycle saves the totals where every box has a 0, along any axis" {
  parts: List<List<List<Count>>> = each(
    List.filled(2, [[2, 9, 0], [0, 9, 9], [9, 0, 9]]),
    [[[2, 9, 0], [9, 9, 0]], [[0, 9, 9], [0, 9, 9]], [[9, 0, 9], [9, 0, 9]]],
    [[[2, 9], [9, 9], [0, 0]], [[0, 0], [9, 9], [9, 9]], [[9, 9], [0, 0], [9, 9]]],
  )
  expect cheapest(board_of(samples.stack_of(parts)), 0) is some(shift)
    and shift.price.totals == 0
    and shift.steps.size == 12
}

test "with no effort to spare, a search settles for its first shift, or for none if it has a limit" {
  board = board_of(samples.stack_of([[[2, 50]], [[9, 90]], [[10, 10]]]))
  (best, first) = (cheapest(board, 0), cheapest(board, 0, effort: 0))
  expect best is some(cheap) and first is some(dear) and cheap.price < dear.price
  expect cheapest(board, 0, Loss { totals: 100 }, effort: 0) is none
}
