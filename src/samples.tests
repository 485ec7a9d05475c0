// Tables, sets and characters for tests.
import random
import unicode
import ./board { Board }
import ./grid { Cell, Grid }
import ./request { Count }
import ./stack { Stack }

// A table of at most `side` rows and columns, with many ties, zeros and ones.
pub fn random_counts(edit rng: random.Rng, side: Size) -> List<List<Count>> {
  palettes: List<List<Count>> = [
    [0, 1, 1, 2],
    [0, 0, 1, 2, 4, 5, 9],
    [0, 1, 3, 5, 6, 8, 12, 20, 50],
    [1, 2, 7, 7, 7, 9, 11, 30, 100, 1_000_000_000],
  ]
  palette = palettes[rng.below(palettes.size)]
  height = 1 + rng.below(side)
  width = 1 + rng.below(side)
  List.filled_by(height, _ => List.filled_by(width, _ => palette[rng.below(palette.size)]))
}

// Some nonzero cells, which lie along a few walks of any length. Most walks end where they began.
// Cells that are chosen one by one seldom make long cycles, or cycles that are joined by a bridge.
pub fn random_walks(edit rng: random.Rng, counts: Grid) -> List<Cell> {
  var cells = Set<Cell>()
  for _ in 0..1 + rng.below(4) {
    start = Cell { row: rng.below(counts.height()), column: rng.below(counts.width) }
    var at = copy start
    cells.add(start)
    for _ in 0..rng.below(counts.width + 1) {
      at.column = rng.below(counts.width)
      cells.add(at)
      at.row = rng.below(counts.height())
      cells.add(at)
    }

    if rng.below(8) > 0 { cells.add(Cell { row: at.row, column: start.column }) }
  }

  cells.keys().filter(cell => counts.at(cell) > 0).sorted_by(cell => (cell.row, cell.column))
}

pub fn with_blanks(counts: Grid, blanks: [Cell]) -> List<List<Int?>> {
  var public = counts.rows.map(row => row.map(count => some(count)))
  for cell in blanks { public[cell.row][cell.column] = none }
  public
}

// A public table as text, with x for a blank.
pub fn picture_of(cells: [List<Int?>]) -> Text {
  cells.map(row => row.map(cell => cell.map(n => "{n}") else "x").join(" ")).join(" | ")
}

// The counts of 2 to `most_parts` parts, of at most `side` rows and columns.
pub fn random_parts(edit rng: random.Rng, most_parts: Size, side: Size) -> List<List<List<Count>>> {
  palettes: List<List<Count>> = [
    [0, 1, 1, 2],
    [0, 0, 0, 0, 0, 1, 3, 9],
    [0, 0, 1, 2, 4, 5, 9],
    [0, 1, 3, 5, 6, 8, 12, 20, 50],
    [1, 2, 7, 7, 7, 9, 11, 30, 100, 1_000_000_000],
  ]
  palette = palettes[rng.below(palettes.size)]
  height = 1 + rng.below(side)
  width = 1 + rng.below(side)
  List.filled_by(2 + rng.below(most_parts - 1), _ => {
    List.filled_by(height, _ => List.filled_by(width, _ => palette[rng.below(palette.size)]))
  })
}

pub fn stack_of(parts: [List<List<Count>>]) -> Stack {
  stack.with_whole(parts, parts[0].size, parts[0][0].size)
}

// Each figure is worth its count, and the tables keep their order.
pub fn board_of(counts: Stack) -> Board {
  Board.new(counts, counts, List.filled_by(counts.tables.size, at => at))
}

// Every character that README.md calls invisible, going by Unicode's own lists.
pub fn invisible_chars() -> List<Char> {
  spaces = chars_that_are("White_Space")
  chars_that_are("Default_Ignorable_Code_Point")
    + chars_that_are("Control").filter(char => not spaces.has(char))
    + ['\u{fff9}', '\u{fffa}', '\u{fffb}']
}

pub fn chars_that_are(property: Str) -> List<Char> {
  ranges = unicode.property_ranges(property) else panic("no such property")
  var chars = List<Char>()
  for at in 0..ranges.size by 2 {
    for code in ranges[at]..=ranges[at + 1] {
      if Char.of(u32(code)) is some(char) { chars.push(char) }
    }
  }

  chars
}

// The ASCII text with a character added, at each place in turn and then at all of them.
pub fn with_char_anywhere(text: Str, char: Char) -> List<Text> {
  List.filled_by(text.size + 1, at => "{text[..at]}{char}{text[at..]}")
    + ["{char}" + text.char_list().map(each => "{each}{char}").join("")]
}
