// What's made of each table, whether it's sent alone or in a set: the table that may be published,
// and the reasons that go beside it.
//
// publish.stet and set_publish.stet take the same steps. They search for further blanks, blank the
// cells, check the result and make a Publication. Only these differences are meant:
// - Each has its own search, and its own evidence that no blank can be worked out.
// - A set also has lines through its tables, and its reasons say which table a small count is in.
// - A lone table's search is proved to blank nothing without a small count to name. A set's is
//   checked for that on every call.
import json { Json }
import ./grid { Cell }
import ./naming { Label }
import ./percent { Percent, PercentOf, percents_for }
import ./reasons { Blank, FurtherBlanks, Reasons }

// Every blank is a none, whatever its reason. The minimum is left out, since it would tell a reader
// how small some of the blanks are.
pub data PublicTable is Json {
  region: Text,
  title: Text?,
  rows: List<Text>,
  columns: List<Text>,
  cells: List<List<Int?>>,
  percents: List<List<Percent?>>?,
}

pub data Publication { public: PublicTable, internal: Reasons }

// All that the analyst says about a table, apart from its numbers.
pub data Heading {
  region: Text,
  title: Text?,
  minimum: Int,
  rows: [Label],
  columns: [Label],
  percent_of: PercentOf?,
}

pub fn Publication.new(
  take heading: Heading,
  take cells: List<List<Int?>>,
  take blanks: List<Blank>,
) -> Publication {
  Heading { region, title, minimum, rows, columns, percent_of } = take heading
  percents = percents_for(cells, percent_of)
  Publication {
    public: PublicTable {
      region,
      title,
      rows: with_total_label(rows),
      columns: with_total_label(columns),
      cells,
      percents,
    },
    internal: Reasons { region, title, minimum, blanks },
  }
}

// The label of the last row and the last column, in English and in French.
const total_label = "Total"

fn with_total_label(labels: [Text]) -> List<Text> { labels + [total_label] }

pub fn is_small(count: Int, minimum: Int) -> Bool { 0 < count < minimum }

// In reading order. Here and below, `counts` includes the totals.
pub fn small_cells(counts: [List<Int>], width: Size, minimum: Int) -> List<Cell> {
  require counts.all(row => row.size == width)
  claim every cell in result {
    cell.row < counts.size
      and cell.column < width
      and is_small(counts[cell.row][cell.column], minimum)
  }

  claim every cell: Cell {
    result.count_of(cell) == Int(
      cell.row < counts.size
        and cell.column < width
        and is_small(counts[cell.row][cell.column], minimum)
    )
  }

  grid.cells_of(counts.size, width).filter(cell => is_small(counts[cell.row][cell.column], minimum))
}

pub fn blanked(
  counts: [List<Int>],
  width: Size,
  minimum: Int,
  further: FurtherBlanks,
) -> List<List<Int?>> {
  require counts.all(row => row.size == width)

  List.filled_by(counts.size, row => List.filled_by(width, column => {
    count = counts[row][column]
    if is_small(count, minimum) or further.has(Cell { row, column }) { none } else { some(count) }
  }))
}

pub spec fn is_blank(cells: [List<Int?>], cell: Cell) -> Bool {
  cell.row < cells.size
    and cell.column < cells[cell.row].size
    and cells[cell.row][cell.column] is none
}

pub spec fn is_labelled(public: [Text], sent: [Label]) -> Bool {
  public.size == sent.size + 1
    and public[sent.size] == "Total"
    and every i in 0..sent.size { public[i] == sent[i] }
}

pub spec fn differs_only_in_percents(asked: Publication, usual: Publication) -> Bool {
  usual.public == PublicTable { ..asked.public, percents: none }
    and usual.internal == asked.internal
}

pub spec fn has_same_blanks(a: Publication, b: Publication) -> Bool {
  a.public.cells == b.public.cells and a.internal.blanks == b.internal.blanks
}
