import json
import random
import ./drafts { Draft, after_elkford, elk_valley, elkford, fernie, part }
import ./request { Count }
import ./samples
import ./set_reader { Figures, Public }

fn published(draft: Draft) -> List<Publication> {
  publish_set(set_request.decode(draft.line()) catch e { panic("{e.message}") })
}

fn pictures(draft: Draft) -> List<Text> {
  published(draft).map(table => samples.picture_of(table.public.cells))
}

const sparwood: List<List<Count>> = [[10, 70, 12], [11, 75, 13]]
const blanked_elkford = "x 50 x 61 | x 60 x 75 | 10 110 16 136"
const blanked_fernie = "x 80 x 130 | x 90 x 155 | 60 170 55 285"

test "a small count takes the same square in another part, whichever is listed first" {
  whole = "22 130 39 191 | 48 150 32 230 | 70 280 71 421"
  expect pictures(elk_valley()) == [blanked_elkford, blanked_fernie, whole]
  expect pictures(drafts.set([fernie, elkford])) == [blanked_fernie, blanked_elkford, whole]

  (draft, table) = each((elk_valley(), 0), (drafts.set([fernie, elkford]), 1))
  blanks = published(draft).flat_map(each => each.internal.blanks)
  expect blanks.size == 8
    and published(draft)[table].internal.blanks[0] == :small(Cell { row: 0, column: 0 })
  protects = SmallCount { table: Size(table), row: 0, column: 0 }
  expect blanks.count(blank => blank is :protective(each) and each.protects == protects) == 7
}

test "the part whose cells are worth least gives them up" {
  whole = "32 200 51 283 | 59 225 45 329 | 91 425 96 612"
  expect pictures(drafts.set([elkford, fernie, sparwood])) == [
    blanked_elkford,
    "20 80 30 130 | 40 90 25 155 | 60 170 55 285",
    "x 70 x 92 | x 75 x 99 | 21 145 25 191",
    whole,
  ]

  dear = List.filled(2, List.filled(3, Count(1000)))
  expect pictures(drafts.set([elkford, fernie, sparwood], values: [none, none, dear]))
    == [blanked_elkford, blanked_fernie, "10 70 12 92 | 11 75 13 99 | 21 145 25 191", whole]
}

test "small counts in two parts protect each other, unless the whole shows them to be small" {
  (blank, thirty) = ("x x | x x", "30 30 | 30 30")
  expect pictures(drafts.set([[[2]], [[4]], [[9]], [[30]]]))
    == [blank, blank, "9 9 | 9 9", thirty, "45 45 | 45 45"]
  expect pictures(drafts.set([[[2]], [[3]], [[9]], [[30]]]))
    == [blank, blank, blank, thirty, "44 44 | 44 44"]
}

test "a count that's small in the whole is blanked there too, and no 0 is" {
  draft = drafts.set([[[2, 10]], [[0, 20]], [[0, 0]]])
  expect pictures(draft)
    == ["x x 12 | x x 12", "0 20 20 | 0 20 20", "0 0 0 | 0 0 0", "x x 32 | x x 32"]
  expect published(draft)[3].internal.blanks[..2]
    == [:small(Cell { row: 0, column: 0 }), :small(Cell { row: 1, column: 0 })]
}

test "a set with no small count comes back with no blank" {
  expect pictures(drafts.set([[[0, 5]], [[1_000_000_000, 1_000_000_000]]]))[2]
    == "1000000000 1000000005 2000000005 | 1000000000 1000000005 2000000005"
  expect published(Draft { ..drafts.set([elkford, fernie]), minimum: 2 })
    .all(each => each.internal.blanks.is_empty())
}

test "a set gets the same blanks and reasons in any order, even if some parts are alike" {
  var rng = random.new(2)
  for _ in 0..300 {
    var counts = samples.random_parts(edit rng, 5, 4)
    counts.push(counts[0])
    values = counts.map(rows => {
      if rng.below(3) > 0 { none } else { some(rows.map(row => row.map(_ => Count(rng.below(3))))) }
    })

    draft = drafts.set(counts, values: values)
    var parts = copy draft.parts else panic("no parts")
    rng.shuffle(edit parts)
    expect by_name(published(Draft { ..draft, parts })) == by_name(published(draft))
  }
}

test "renaming the parts doesn't change their blanks, if no two have the same counts" {
  var rng = random.new(14)
  for _ in 0..200 {
    parts = samples.random_parts(edit rng, 5, 4)
    if Set.of(parts).size < parts.size { continue }

    // The names go by position, so this gives each part another's.
    renamed = pictures(drafts.set(parts.reversed()))
    expect pictures(drafts.set(parts)) == renamed[..parts.size].reversed() + renamed[parts.size..]
  }
}

test "between parts with the same counts, their names decide, as README.md warns" {
  (blank, nine, whole) = ("x x | x x", "9 9 | 9 9", "20 20 | 20 20")
  south = part("South", [[9]])
  expect pictures(after_elkford([part("North", [[9]]), south])) == [blank, blank, nine, whole]
  expect pictures(after_elkford([part("West", [[9]]), south])) == [blank, nine, blank, whole]
}

test "other labels, a title and another name for the whole move no blank" {
  var rng = random.new(26)
  for _ in 0..200 {
    draft = drafts.set(samples.random_parts(edit rng, 5, 4))

    // These names sort in another order.
    var translated = Draft { ..draft, region: "Vallée", title: "Navetteurs" }
    translated.rows[0] = "zone"
    translated.columns[0] = "vélo"
    expect pictures(translated) == pictures(draft)
  }
}

// Each region's cells, and the region and position of the count that each further blank protects.
fn by_name(tables: [Publication]) -> Map<Text, (List<List<Int?>>, List<Text>)> {
  Map.of(tables, each => {
    protected = each.internal.blanks.filter_map(blank => {
      :protective(Protection { protects, .. }) = blank else return none
      "{tables[try protects.table].public.region} {protects.row} {protects.column}"
    })

    (each.public.region, (each.public.cells, protected))
  })
}

fn truth_of(parts: [List<List<Count>>]) -> Figures {
  set_reader.true_figures(parts.map(rows => rows.map(row => row.map(count => Int(count)))))
}

fn public_of(tables: [Publication]) -> Public { tables.map(each => each.public.cells) }

// Checks every rule for a set's blanks against the plain reader, and returns its tables.
fn checked(parts: [List<List<Count>>], minimum: Int = 5) -> List<Publication> {
  tables = published(Draft { ..drafts.set(parts), minimum })
  (truth, public) = (truth_of(parts), public_of(tables))
  for t, rows in truth {
    var small = List<Cell>(), further = List<Cell>()
    for row, counts in rows {
      for column, count in counts {
        if 0 < count < minimum {
          expect public[t][row][column] is none
          small.push(Cell { row, column })
        } else if count > 0 and public[t][row][column] is none {
          further.push(Cell { row, column })
        } else {
          expect public[t][row][column] == count
        }
      }
    }

    blanks = tables[t].internal.blanks
    expect blanks[..small.size] == small.map(cell => Blank.small(cell))
    expect blanks.size == small.size + further.size
    for at, cell in further {
      expect blanks[small.size + at] is :protective(Protection { row, column, protects })
        and Cell { row, column } == cell
        and protects.table is some(table)
        and 0 < truth[table][protects.row][protects.column] < minimum
    }
  }

  for at in set_reader.blanks(public) {
    expect not set_reader.is_solved(truth, public, at)
    expect not set_reader.is_plainly_small(public, at, minimum)
    for line in set_reader.lines_through(public, at) {
      expect line.count(((t, r, c)) => public[t][r][c] is none) > 1
    }
  }

  tables
}

fn protective_count(tables: [Publication]) -> Int {
  tables.sum(each => each.internal.blanks.count(blank => blank is :protective(_)))
}

test "a count that only follows from all the tables together gets a further blank" {
  parts: List<List<List<Count>>> = [
    [[3, 9, 3], [3, 3, 9], [9, 3, 3]],
    [[9, 3, 3], [3, 3, 3], [3, 3, 3]],
    [[3, 3, 3], [9, 3, 3], [3, 9, 3]],
  ]
  truth = truth_of(parts)
  just_small = truth.map(rows => rows.map(row => row.map(n => if n == 3 { none } else { some(n) })))
  expect set_reader.is_solved(truth, just_small, (1, 2, 2))
  expect protective_count(checked(parts)) == 1
}

test "an ordinary set takes 13 further blanks for its 12 small counts, and none in the whole" {
  tables = checked([
    [[13, 25, 17], [3, 10, 5], [4, 4, 5], [2, 1, 1]],
    [[15, 54, 36], [3, 17, 11], [2, 9, 3], [4, 5, 1]],
    [[42, 138, 86], [20, 39, 22], [10, 23, 17], [5, 11, 7]],
    [[191, 483, 254], [58, 141, 99], [35, 99, 41], [13, 55, 31]],
  ])
  expect protective_count(tables) == 13 and set_reader.blanks(public_of(tables)).size == 12 + 13
  expect tables[4].internal.blanks.is_empty()
}

test "random sets keep the rules, and a reader of all their tables can solve none of their blanks" {
  minimum = each(2, 5, 11, 1_000_000_000)
  var rng = random.new(3)
  for _ in 0..100 { _ = checked(samples.random_parts(edit rng, 4, 3), minimum) }
}

test "in sets this small, every further blank is needed by the count that it names" {
  var rng = random.new(4), further = 0, needless = 0
  for _ in 0..600 {
    parts = samples.random_parts(edit rng, 4, 3)
    (truth, tables) = (truth_of(parts), published(drafts.set(parts)))
    for t, table in tables {
      for blank in table.internal.blanks {
        :protective(Protection { row, column, protects }) = blank else continue
        var public = public_of(tables)
        public[t][row][column] = truth[t][row][column]
        small =
          (Int(protects.table else panic("no table")), Int(protects.row), Int(protects.column))
        needless += Int(not set_reader.is_given_away(truth, public, small, 5))
        further += 1
      }
    }
  }

  expect further > 3000 and needless == 0
}

test "percentages change nothing else about a set, and none gives away a total that's blank" {
  percent_of: Text = each("row", "column")
  var rng = random.new(17), withheld = 0
  for _ in 0..200 {
    draft = drafts.set(samples.random_parts(edit rng, 4, 4))
    var tables = published(Draft { ..draft, percent_of: json.encode_raw(percent_of) })
    for edit table in tables {
      percents = table.public.percents.take() else panic("no percentages")
      cells = table.public.cells
      for r, row in cells {
        for c, cell in row {
          total = if percent_of == "row" { row[row.size - 1] } else { cells[cells.size - 1][c] }
          if total is not none or cell == 0 { continue }
          expect percents[r][c] is none
          withheld += Int(cell is not none)
        }
      }
    }

    expect tables == published(draft)
  }

  expect withheld > 20
}
