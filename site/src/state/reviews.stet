// The logbook of the town on show, the month's plan, and the officer's changes to them.
import ../rules/groups { Group }
import ../rules/logbook { Capacity, Outcome, Step }
import ./current
import ./focus
import ./shelves
import ./today

pub live book = shelves.in_use.book_of(current.town.name)
pub live plan = @book.plan(focus.shown_runs, today.date)

pub fn set_capacity(reviews_a_month: Capacity) {
  town = current.town.name
  shelves.change_in_use(it => it.set_capacity(town, reviews_a_month))
}

pub fn write_note(group: Group, note: Str) {
  town = current.town.name
  shelves.change_in_use(it => it.write_note(town, group, note))
}

pub fn decide(group: Group, outcome: Outcome, click: PointerEvent) {
  // No step is added by the second half of a double click.
  proved require click.click_count < 2

  today.update()
  town = current.town.name
  step = Step { outcome, on: today.date }
  shelves.change_in_use(it => it.add_step(town, group, step))
}
