// Finds a cheap shift through one figure of a set: a way to change it by 1, along with others, so
// that every line still adds up.
//
// In one table, that's a cycle, as exposure.stet describes. In a set, each change on the cycle also
// has to be made up for along the third axis. So this looks for a cycle in one plane of the set,
// and makes the opposite changes in a parallel plane, its *partner*. The planes can be two tables,
// or two rows or two columns of every table. Other shapes of shift exist, but are much harder to
// find.
import ./board { Board, Span, Spot }
import ./loss { Loss }

pub data Step { spot: Spot, flow: Int }

// `price` is the loss of the figures that weren't blank yet.
pub data Shift { price: Loss, steps: List<Step> }

// Effort is counted in figures looked at, and not in time, so that a set always gets the same
// blanks.
pub type Search {
  limit: Loss?,  // A shift has to cost less than this.
  pub readonly effort_left: Int,
  best: Shift? = none,
}

pub fn Search.new(limit: Loss?, effort: Int) -> Search { Search { limit, effort_left: effort } }

pub fn Search.finish(take self) -> Shift? { take @best }

// Without a limit, it goes on until it has a shift, however much effort that takes.
fn Search.can_afford(self, price: Loss) -> Bool {
  if @limit is some(limit) { price < limit and @effort_left > 0 } else { true }
}

// Looks for a shift through `target` that's cheaper than any so far. If there's no limit, and the
// target isn't 0, there always is one, since a count can rise with all the totals that include it.
//
// It begins across the longest axis, where the planes are smallest, and with the cheapest partners.
pub fn Search.try_through(edit self, board: Board, target: Spot) {
  for across, span in board.spans {
    if not @can_afford(board.price(target)) { return }
    var partners = Heap.of(@partners(board, target, span), (a, b) => a < b)
    while partners.pop((a, b) => a < b) is some((price, partner)) and @can_afford(price) {
      for flow in [1, -1] {
        if not @can_afford(price) or not can_pair(board, target, partner, flow) { continue }
        @try_cycle(board, price, Planes.new(board, across, Step { spot: target, flow }, partner))
      }
    }

    @effort_left -= span.size
  }
}

// The figures that could make up for the target in its line, each with the price of the two.
fn Search.partners(self, board: Board, target: Spot, span: Span) -> List<(Loss, Spot)> {
  span.line(target).filter_map(spot => {
    price = board.price(target).plus(board.price(spot))
    fits = can_pair(board, target, spot, 1) or can_pair(board, target, spot, -1)
    if spot != target and fits and @can_afford(price) { (price, spot) } else { none }
  })
}

inline fn can_pair(board: Board, spot: Spot, partner: Spot, flow: Int) -> Bool {
  board.allows(spot, flow) and board.allows(partner, -flow)
}

// The target's plane and its partner, as a graph. Its nodes are the plane's lines, and an edge is a
// figure together with the one `offset` away. The target joins the nodes `start` and `goal`.
data Planes {
  origin: Spot,
  offset: Int,
  near: Span,  // The first nodes are the positions along this, and the goal is one of them.
  far: Span,
  start: Size,
  goal: Size,
  flow: Int,  // The flow of an edge that's crossed from a near node to a far one, as the target is.
}

fn Planes.new(board: Board, across: Size, target: Step, partner: Spot) -> Planes {
  (near, far) = (board.spans[(across + 1) % 3], board.spans[(across + 2) % 3])
  Planes {
    origin: near.start(far.start(target.spot)),
    offset: partner - target.spot,
    near,
    far,
    start: near.size + far.position(target.spot),
    goal: near.position(target.spot),
    flow: target.flow,
  }
}

fn Planes.node_count(self) -> Size { @near.size + @far.size }

fn Planes.neighbors(self, node: Size) -> (Size, Size) {
  if node < @near.size { (@near.size, @node_count()) } else { (0, @near.size) }
}

fn Planes.step(self, from: Size, to: Size) -> Step {
  Step {
    spot: @origin + min(from, to) * @near.stride + (max(from, to) - @near.size) * @far.stride,
    flow: if from < to { @flow } else { -@flow },
  }
}

inline fn Planes.price(self, board: Board, from: Size, to: Size) -> Loss? {
  Step { spot, flow } = @step(from, to)
  if not can_pair(board, spot, spot + @offset, flow) { return none }
  board.price(spot).plus(board.price(spot + @offset))
}

data NodeArrival { price: Loss, previous: Size }

// Dijkstra's algorithm, from the start to the goal. The last edges are priced first, so that it can
// stop as soon as even the cheapest of them would cost too much.
fn Search.try_cycle(edit self, board: Board, first_price: Loss, planes: Planes) {
  @effort_left -= planes.node_count()
  last_edges = List.filled_by(planes.far.size, at => {
    node = planes.near.size + at
    if node == planes.start { none } else { planes.price(board, node, planes.goal) }
  })

  least_last = last_edges.filter_map(price => price).min() else return
  var arrivals: List<NodeArrival?> = List.filled(planes.node_count(), none)
  var frontier = Heap<(Loss, Size)>()
  arrivals[planes.start] = NodeArrival { price: first_price, previous: planes.goal }
  frontier.push((first_price, planes.start), (a, b) => a < b)
  while frontier.pop((a, b) => a < b) is some((price, node)) {
    if not @can_afford(price.plus(least_last)) { return }
    if arrivals[node] is some(best) and best.price < price { continue }

    (first, end) = planes.neighbors(node)
    @effort_left -= end - first
    for next in first..end {
      total = price.plus(planes.price(board, node, next) else continue)
      if next == planes.goal or not @can_afford(total.plus(least_last)) { continue }
      if arrivals[next] is some(known) and known.price <= total { continue }
      arrivals[next] = NodeArrival { price: total, previous: node }
      frontier.push((total, next), (a, b) => a < b)
      if next >= planes.near.size
          and last_edges[next - planes.near.size] is some(last)
          and @can_afford(total.plus(last)) {
        @limit = total.plus(last)
        @best = Shift { price: total.plus(last), steps: planes.steps_through(arrivals, next) }
      }
    }
  }
}

// The steps in both planes, around the cycle that goes from the start to `last` and then the goal.
fn Planes.steps_through(self, arrivals: [NodeArrival?], last: Size) -> List<Step> {
  var steps: List<Step> = [@step(last, @goal)], node = last
  while arrivals[node] is some(arrival) {
    steps.push(@step(arrival.previous, node))
    node = arrival.previous
  }

  steps + steps.map(step => Step { spot: step.spot + @offset, flow: -step.flow })
}
