// Draws the market: the week's ledger, and then what's for sale or how the week ended.
import extra/tui { Frame, Style }
import ./improvements { Improvement }
import ./paint { bold, faint, plain }
import ./week { Week, days_in_week, rents }

const top = 2
const column_width = 8
const below_ledger = top + days_in_week + 2

pub fn draw(edit page: Frame, kept: Week) {
  draw_ledger(edit page, kept)
  if kept.is_over() { return draw_outcome(edit page, kept) }

  to_come = rents[kept.today..].map(rent => "{rent}").join(", ")
  paint.labeled(edit page, 0, below_ledger, [("Rents to come", to_come)])
  for index, improvement in Improvement.all {
    draw_offer(edit page, below_ledger + 2 + index * 2, improvement, kept.owned.has(improvement))
  }
}

fn draw_ledger(edit page: Frame, kept: Week) {
  draw_ledger_line(edit page, top, ["Day", "Tips", "Rent", "Spent", "Purse"], faint)

  var purse = 0
  for index, entry in kept.ledger {
    purse += entry.tips - entry.rent - entry.spent
    numbers: [Int; 5] = [index + 1, entry.tips, entry.rent, entry.spent, purse]
    draw_ledger_line(edit page, top + 1 + index, numbers.map(number => "{number}"), plain)
  }
}

fn draw_ledger_line(edit page: Frame, row: Int, cells: [Text], style: Style) {
  page.put(0, row, cells.map(cell => cell.pad_start(5).pad_end(column_width)).join(""), style)
}

fn draw_offer(edit page: Frame, row: Int, improvement: Improvement, is_owned: Bool) {
  page.put(0, row, "{improvement.key}", bold)
  page.put(3, row, improvement.title, paint.planned)
  page.put(18, row, "{improvement.price} coins", if is_owned { faint } else { paint.gold })
  if is_owned {
    page.put(28, row, "owned", paint.planned)
  } else {
    page.put(28, row, "for sale", faint)
  }

  page.put(38, row, improvement.effect, plain)
}

fn draw_outcome(edit page: Frame, kept: Week) {
  if kept.is_lost() {
    shortfall = (kept.rent_due() - kept.purse).with_noun("coin", "coins")
    page.put(
      0,
      below_ledger,
      "The week is lost. You fell {shortfall} short of the rent.",
      paint.warning,
    )
  } else {
    score = kept.purse.with_noun("coin", "coins")
    page.put(0, below_ledger, "You won the week! Your score is {score}.", paint.gold)
  }
}
