// The drag that's under way on a chart. Its range is only a preview until the pointer is let go, so
// a drag that's interrupted leaves the filter as it was.
import ../rules/filter { AmountRange }

// A press that moves no further than this, in pixels, is a click.
const click_slack = 4.0

data Press { pointer: Int, x: F64, y: F64 }

var press: Press? = none
var preview: AmountRange? = none
var chosen = AmountRange.everything

// The browser sends a click after a drag too, so a chart's `on.click` asks this first. It mustn't
// act as the pointer lifts, since a finger's click would then land on whatever that had brought up.
pub var was_click = false

pub live amounts = @preview else @chosen
pub live is_pressed = @press is not none

pub fn choose(range: AmountRange) {
  cancel()
  @chosen = range
}

pub fn toggle(range: AmountRange) {
  choose(if @chosen == range { :everything } else { range })
}

pub fn begin(event: PointerEvent) {
  cancel()
  if event.button == 0 { @press = Press { pointer: event.id, x: event.x, y: event.y } }
}

// `range_from` is given the point where the drag began.
pub fn drag(event: PointerEvent, range_from: fn(F64, F64) -> AmountRange) {
  start = @press else return
  if start.pointer != event.id { return }

  has_moved = (event.x - start.x).hypot(event.y - start.y) > click_slack
  if has_moved or @preview is not none { @preview = range_from(start.x, start.y) }
}

pub fn finish(event: PointerEvent) {
  if @press?.pointer != event.id { return }

  has_moved = @preview is not none
  choose(@amounts)
  @was_click = not has_moved
}

pub fn cancel() {
  @press = none
  @preview = none
  @was_click = false
}
