import random
import ./samples
import ./set_reader
import ./shift { Search }

test "patching finds a true shift just where the plain reader does, even where no cycle would" {
  var rng = random.new(8), beyond_cycles = 0
  for _ in 0..500 {
    counts = samples.stack_of(samples.random_parts(edit rng, 3, 3))
    var board = samples.board_of(counts)
    var public = counts.tables.map(rows => rows.map(row => row.map(count => some(count))))
    for spot in 0..board.figures.size {
      place = board.figures[spot].place
      if counts.at(place) == 0 or rng.below(3) == 0 { continue }
      board.blank(spot)
      public[place.table][place.row][place.column] = none
    }

    for target, figure in board.figures {
      if board.price(target) != Loss {} { continue }
      var patcher = Patcher.new(100_000_000)
      found = patcher.shift_through(board, target)
      at = (Int(figure.place.table), Int(figure.place.row), Int(figure.place.column))
      expect (found is none) == set_reader.is_solved(counts.tables, public, at)

      steps = found else continue
      flows = Map.of(steps, step => (step.spot, step.flow))
      expect flows.size == steps.size and flows.has(target)
      for step in steps {
        expect is_free(board, step)
        expect board.spans.all(
          span => span.line(step.spot).sum(spot => flows.get(spot) else 0) == 0
        )
      }

      var search = Search.new(Loss { cells: 1 }, 100_000_000)
      search.try_through(board, target)
      beyond_cycles += Int(search.finish() is none)
    }
  }

  expect beyond_cycles > 50
}
