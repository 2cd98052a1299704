// Draws the market: the week's ledger, and then what's for sale or how the week ended.
import extra/tui { Frame, Style }
import ./improvements { Improvement }
import ./paint { bold, faint, plain }
import ./week { Week, days_in_week, rents }

const top = 2
const column_width = 8
const below_ledger = top + days_in_week + 2

pub fn draw(edit page: Frame, week: Week) {
  draw_ledger(edit page, week)
  if week.is_over() { return draw_outcome(edit page, week) }

  to_come = rents[week.today..].map(rent => "{rent}").join(", ")
  paint.labeled(edit page, 0, below_ledger, [("Rents to come", to_come)])
  for index, improvement in Improvement.all {
    draw_offer(edit page, below_ledger + 2 + index * 2, improvement, week.owned.has(improvement))
  }
}

fn draw_ledger(edit page: Frame, week: Week) {
  draw_ledger_line(edit page, top, ["Day", "Tips", "Rent", "Spent", "Purse"], faint)

  var purse = 0
  for index, entry in week.ledger {
    purse += entry.tips - entry.rent - entry.spent
    numbers: [Int; 5] = [index + 1, entry.tips, entry.rent, entry.spent, purse]
    draw_ledger_line(edit page, top + 1 + index, numbers.map(number => "{number}"), plain)
  }
}

fn draw_ledger_line(edit page: Frame, row: Int, cells: [Text], style: Style) {
  page.put(0, row, cells.map(cell => cell.pad_start(5).pad_end(column_width)).join(""), style)
}

fn draw_offer(edit page: Frame, row: Int, improvement: Improvement, is_owned: Bool) {
  page.put(0, row, "{improvement.key}", bold)
  page.put(3, row, improvement.title, paint.planned)
  page.put(18, row, "{improvement.price} coins", if is_owned { faint } else { paint.gold })
  if is_owned {
    page.put(28, row, "owned", paint.planned)
  } else {
    page.put(28, row, "for sale", faint)
  }

  page.put(38, row, improvement.effect, plain)
}

fn draw_outcome(edit page: Frame, week: Week) {
  if week.is_lost() {
    shortfall = (week.rent_due() - week.purse).with_noun("coin", "coins")
    page.put(
      0,
      below_ledger,
      "The week is lost. You fell {shortfall} short of the rent.",
      paint.warning,
    )
  } else {
    score = week.purse.with_noun("coin", "coins")
    page.put(0, below_ledger, "You won the week! Your score is {score}.", paint.gold)
  }
}
