// The drag that's under way on a chart. Its range is only a preview until the pointer is let go, so
// a drag that's interrupted leaves the filter as it was.
import ../rules/filter { Amounts }

// A press that moves no further than this, in pixels, is a click.
const click_slack = 4.0

data Press { pointer: Int, x: F64, y: F64 }

var press: Press? = none
var preview: Amounts? = none
var chosen = Amounts.everything

pub live amounts = @preview else @chosen
pub live is_pressed = @press is not none

pub fn choose(range: Amounts) {
  cancel()
  @chosen = range
}

pub fn toggle(range: Amounts) {
  choose(if @chosen == range { :everything } else { range })
}

pub fn begin(event: PointerEvent) {
  cancel()
  if event.button == 0 { @press = Press { pointer: event.id, x: event.x, y: event.y } }
}

// `range_from` is given the point where the drag began.
pub fn drag(event: PointerEvent, range_from: fn(F64, F64) -> Amounts) {
  start = @press else return
  if start.pointer != event.id { return }

  has_moved = (event.x - start.x).hypot(event.y - start.y) > click_slack
  if has_moved or @preview is not none { @preview = range_from(start.x, start.y) }
}

// Returns true if the press was a click, and not a drag.
pub fn finish(event: PointerEvent) -> Bool {
  if @press?.pointer != event.id { return false }

  was_click = @preview is none
  choose(@amounts)
  was_click
}

pub fn cancel() {
  @press = none
  @preview = none
}
