// Finds the blanks that a reader could work out from the totals, or could see to be small.
//
// A blank is safe if some other table, with a different count there, would be published just the
// same. To make such a table, add 1 to the blank or take 1 away. Its column no longer adds up, so
// make up for that in another blank of the column, then in another blank of that one's row, and so
// on, until you reach the row where you began.
//
// So think of each row and each column as a node of a graph, called a line, and of each blank as an
// edge between its two lines. A blank is safe exactly when it's on a cycle. Crossing an edge one
// way adds 1 to its count, and crossing it the other way takes 1 away. Readers know that a 0 is
// never blanked, so a count of 1 can only be crossed the way that adds.
import graph { Graph }
import ./grid { Cell, Grid }

// The rows are numbered first, and then the columns.
pub type Line = Size

pub fn line_count(counts: Grid) -> Size { counts.height() + counts.width }

// A cell's two lines, in the direction that adds 1 to its count. The totals of rows and of columns
// point the other way, since they're on the other side of their sums.
pub fn rising_edge(counts: Grid, cell: Cell) -> (Line, Line) {
  column = counts.height() + cell.column
  is_reversed = counts.is_in_last_row(cell) != counts.is_in_last_column(cell)
  if is_reversed { (column, cell.row) } else { (cell.row, column) }
}

pub fn can_fall(count: Int) -> Bool { count > 1 }

// A 0 is never blanked. Readers often know that a cell has to be empty, so it would hide nothing.
pub fn can_cross(counts: Grid, cell: Cell, from: Line) -> Bool {
  count = counts.at(cell)
  can_fall(count) or (count > 0 and rising_edge(counts, cell).0 == from)
}

// The range of the columns for a row, and of the rows for a column.
pub fn crossing_lines(counts: Grid, line: Line) -> (Line, Line) {
  if line < counts.height() { (counts.height(), line_count(counts)) } else { (0, counts.height()) }
}

pub fn cell_between(counts: Grid, a: Line, b: Line) -> Cell {
  Cell { row: min(a, b), column: max(a, b) - counts.height() }
}

// Returns the blanks that aren't on a cycle, in the order given. It takes linear time.
pub fn exposed(counts: Grid, blanks: [Cell]) -> List<Cell> {
  var edges = List<(Int, Int)>()
  for cell in blanks {
    (from, to) = rising_edge(counts, cell)
    edges.push((from, to))
    if can_fall(counts.at(cell)) { edges.push((to, from)) }
  }

  // A cycle stays inside one strongly connected component. That isn't enough, since an edge that
  // goes both ways joins its ends by itself. But inside a component, each edge that isn't a bridge
  // is on a true cycle (Boesch and Tindell, 1980).
  components = graph_of(counts, edges).strongly_connected_components().labels
  var inner_edges = List<(Int, Int)>()
  for cell in blanks {
    (from, to) = rising_edge(counts, cell)
    if components[from] == components[to] { inner_edges.extend([(from, to), (to, from)]) }
  }

  groups = groups_between_bridges(graph_of(counts, inner_edges))
  blanks.filter(cell => {
    (from, to) = rising_edge(counts, cell)
    groups[from] != groups[to]
  })
}

// A line whose total is visible, and whose blanks add up to too little for any of them to be as
// large as the minimum. So they're all small, and one blank that isn't small would give it
// headroom.
pub data TightLine { line: Line, first_blank: Cell }

pub fn tight_lines(counts: Grid, blanks: [Cell], minimum: Int) -> List<TightLine> {
  // The most that one blank of each line could be, if its others were 1.
  var largest = List.filled(line_count(counts), 1)
  var lines = List<TightLine>()
  var has_blank = List.filled(line_count(counts), false)
  var has_total = List.filled(line_count(counts), true)
  for cell in blanks {
    column = Line(counts.height() + cell.column)
    if counts.is_in_last_column(cell) { has_total[cell.row] = false }
    if counts.is_in_last_row(cell) { has_total[column] = false }
    for line in [cell.row, column] {
      largest[line] += counts.at(cell) - 1
      if not has_blank[line] { lines.push(TightLine { line, first_blank: cell }) }
      has_blank[line] = true
    }
  }

  lines.filter(each => has_total[each.line] and largest[each.line] < minimum)
}

fn graph_of(counts: Grid, edges: [(Int, Int)]) -> Graph {
  Graph.from_edges(line_count(counts), edges) else panic("every blank is in the table")
}

// Labels the nodes of an undirected graph, so that two have the same label if they'd stay connected
// without any one edge. If each edge is kept only in the direction that a depth-first search first
// takes it, those are the strongly connected components.
fn groups_between_bridges(undirected: Graph) -> List<u32> {
  var orientation = Orientation { depths: List.filled(undirected.node_count, none) }
  for node in 0..undirected.node_count {
    if orientation.depths[node] is none { orientation.visit(undirected, node, 0) }
  }

  oriented = Graph.from_edges(undirected.node_count, orientation.edges)
    else panic("the search only takes the graph's own edges")
  oriented.strongly_connected_components().labels
}

// The edges that the depth-first search has taken so far, and how deep it found each node.
type Orientation { depths: List<Int?>, edges: List<(Int, Int)> = [] }

// allow(may-not-terminate): each call visits a new line, and a table has only about 1,000.
fn Orientation.visit(edit self, undirected: Graph, node: Line, depth: Int) {
  @depths[node] = depth
  for next in undirected.successors(node) {
    match @depths[next] {
      none => {
        @edges.push((node, next))
        @visit(undirected, next, depth + 1)
      }

      // Only an edge back to an ancestor above the parent hasn't been taken yet.
      some(other) => if other < depth - 1 { @edges.push((node, next)) }
    }
  }
}
