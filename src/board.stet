// A set's figures in one flat list, which is quicker to search than a Stack.
//
// A change to a figure is counted as a *flow*, whose sign is reversed once for each axis on which
// the figure is a total. Then a line still adds up just when its flows come to 0.
import ./exposure { can_fall }
import ./loss { Loss }
import ./stack { Axis, Place, Stack }

// A position in the list.
pub type Spot = Int

// How many figures the lines along one axis have, and how far apart those are.
pub data Span { size: Size, stride: Int }

pub fn Span.position(self, spot: Spot) -> Int { spot / @stride % @size }

// Where the line through this spot begins.
pub fn Span.start(self, spot: Spot) -> Spot { spot - @position(spot) * @stride }

pub fn Span.line(self, through: Spot) -> List<Spot> {
  start = @start(through)
  List.filled_by(@size, at => start + at * @stride)
}

pub data Figure {
  place: Place,
  count: Int,
  rising_flow: Int,  // The flow that adds 1 to the count.
  loss: Loss,        // What readers lose if it's blank.
}

// What a shift has to pay to use a figure, and which flows it may give it.
data Offer { price: Loss, allows_positive: Bool, allows_negative: Bool }

pub type Board {
  pub readonly spans: List<Span>,  // The longest is first.
  pub readonly figures: List<Figure>,
  offers: List<Offer>,
}

// `order` lists the tables, with the whole last. No figure is blank yet.
pub fn Board.new(counts: Stack, values: Stack, order: [Size]) -> Board {
  last = counts.last
  var figures = List<Figure>()
  for table in order {
    for row in 0..=last.row {
      for column in 0..=last.column {
        place = Place { table, row, column }
        reversals = Axis.all.count(axis => place.on(axis) == last.on(axis))
        figures.push(Figure {
          place,
          count: counts.at(place),
          rising_flow: if reversals % 2 == 0 { 1 } else { -1 },
          loss: Loss.of_figure(values.at(place), counts.is_total(place)),
        })
      }
    }
  }

  (height, width) = (last.row + 1, last.column + 1)
  spans: List<Span> = [
    Span { size: order.size, stride: height * width },
    Span { size: height, stride: width },
    Span { size: width, stride: 1 },
  ]
  offers = figures.map(figure => figure.offer(figure.loss))
  Board { spans: spans.sorted_by(span => -span.size), figures, offers }
}

// A 0 is never blanked, and readers know that, so a 1 can only rise.
fn Figure.offer(self, price: Loss) -> Offer {
  (rises, falls) = (@count > 0, can_fall(@count))
  Offer {
    price,
    allows_positive: if @rising_flow > 0 { rises } else { falls },
    allows_negative: if @rising_flow > 0 { falls } else { rises },
  }
}

// A figure that's already blank costs nothing.
pub fn Board.blank(edit self, spot: Spot) { @offers[spot] = @figures[spot].offer(Loss {}) }

pub fn Board.show(edit self, spot: Spot) {
  @offers[spot] = @figures[spot].offer(@figures[spot].loss)
}

// No shift may use this figure, until it's blanked or shown again.
pub fn Board.forbid(edit self, spot: Spot) {
  @offers[spot] = Offer { price: Loss {}, allows_positive: false, allows_negative: false }
}

pub fn Board.price(self, spot: Spot) -> Loss { @offers[spot].price }

pub fn Board.allows(self, spot: Spot, flow: Int) -> Bool {
  if flow > 0 { @offers[spot].allows_positive } else { @offers[spot].allows_negative }
}
