// Gives a public table's figures as percentages. It only looks at what's published, so it can't
// give a blank away.
import ./secrecy { Guess }

// Whose total each figure is a percentage of.
pub type PercentOf = row | column

pub type Percent = Decimal(1)

pub fn percents_for(public: [List<Int?>], percent_of: PercentOf?) -> List<List<Percent?>>? {
  require public.all(row => row.size == public[0].size)
  claim are_right(result, public, percent_of)

  line = try percent_of
  public.map(row => List.filled_by(row.size, column => {
    total = match line {
      :row => row[row.size - 1]
      :column => public[public.size - 1][column]
    }

    share(row[column], total)
  }))
}

fn share(figure: Int?, total: Int?) -> Percent? {
  require if figure is some(part) and total is some(whole) { 0 <= part <= whole }
  claim is_right(result, figure, total)

  // A blank is never 0, so a 0 is 0% of it. Any other figure's percentage would give it away.
  if figure == 0 and total is none { return 0 }
  Percent.from_ratio(100 * try figure, try total, :half_up)
}

// There are percentages just if they were asked for, and then each cell has the right one.
pub spec fn are_right(
  percents: List<List<Percent?>>?,
  public: [List<Int?>],
  percent_of: PercentOf?,
) -> Bool {
  rows = percents else return percent_of is none
  percent_of is some(line) and rows.size == public.size and every r, row in public {
    totals = public[public.size - 1]
    rows[r].size == row.size and row.size == totals.size and every c, cell in row {
      is_right(rows[r][c], cell, if line is :row { row[row.size - 1] } else { totals[c] })
    }
  }
}

spec fn is_right(percent: Percent?, figure: Int?, total: Int?) -> Bool {
  match (figure, total) {
    (none, _) | (_, some(0)) => percent is none
    (some(0), none) => percent == 0
    (some(_), none) => percent is none
    (some(part), some(whole)) => percent is some(given) and is_rounded(given, part, whole)
  }
}

// The exact percentage is at most half a tenth below this one, and less than that above it.
spec fn is_rounded(percent: Percent, part: Int, whole: Int) -> Bool {
  (2 * percent.units - 1) * whole <= 2000 * part < (2 * percent.units + 1) * whole
}

// Each percentage is true of every table that fits the public cells. So it's true of the real one,
// and a reader can't use it to rule out any other.
pub proof fn percents_rule_nothing_out(public: [List<Int?>], line: PercentOf, guess: Guess) {
  require secrecy.fits(guess, public)
  claim if percents_for(public, line) returns some(rows) {
    every r, row in rows {
      every c, percent in row {
        total = match line {
          :row => guess.at(r, guess.width - 1)
          :column => guess.at(guess.rows.size - 1, c)
        }

        if percent is some(given) { is_rounded(given, guess.at(r, c), total) }
      }
    }
  }
}
