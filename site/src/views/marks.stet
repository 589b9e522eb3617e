// The pieces that the charts share.
import ../rules/dates
import ../rules/limits { Level }
import ../rules/order { Order }
import ../rules/standing { Standing }
import ../state/current
import ../state/selection
import ./scales { axes_of }
import ./words

pub live axes = axes_of(current.town)
pub live periods = current.town.periods()

// A click this many pixels from a dot still selects it, since the dots are small.
const reach = 18.0

// An order in a chart. `depth` is how far down it's drawn, as a percentage, and `radius` is in
// pixels.
pub data Spot { order: Order, depth: F64, radius: F64 }

fn Spot.distance_to(self, event: PointerEvent) -> F64 {
  across = marks.axes.day_middle(@order.day) / 100.0 * event.width - event.x
  across.hypot(@depth / 100.0 * event.height - event.y)
}

// The spots are in the order that they're drawn. A click takes the one that's seen at that point,
// and only looks for the nearest if it has missed them all.
pub fn select_clicked(spots: [Spot], event: PointerEvent) {
  near = spots.filter(spot => spot.distance_to(event) <= reach)
  clicked = near.last_where(spot => spot.distance_to(event) <= spot.radius)
    else near.min_by(spot => spot.distance_to(event))
  if clicked is some(spot) { selection.select(spot.order) } else { selection.clear() }
}

// The class that colors an order.
pub fn tone(standing: Standing) -> Literal {
  match standing {
    :ordinary => "ordinary"
    :contracted => "contracted"
    :in_run(:head) => "in-run head"
    :in_run(:treasurer) => "in-run treasurer"
    :in_run(:council) => "in-run council"
  }
}

pub view Mark(spot: Spot, ...circle) {
  <circle
    cx="{@axes.day_middle(spot.order.day)}%"
    cy="{spot.depth}%"
    r={spot.radius}
    data-tip={words.describe(spot.order)}
    ...
  />
}

// An upright line on each day that the limits changed.
pub view LimitChanges() {
  for period in @periods[1..] {
    across = @axes.day_edge(period.from)
    <line class="change" x1="{across}%" x2="{across}%" y2="100%"/>
  }
}

pub view TimeAxis() {
  live ticks = @axes.date_ticks()

  <div class="time-axis" aria-hidden="true">
    for at, date in @ticks key at {
      day = date.day_number()
      <span class.year={date.month == 1} style.left="{@axes.day_edge(day)}%">
        if date.month == 1 {
          "{date.year}"
        } else if at == 0 and @ticks.all(tick => tick.month != 1) {
          "{dates.month(day)} {date.year}"
        } else {
          {dates.month(day)}
        }
      </span>
    }
  </div>
}

pub view Legend() {
  <ul class="legend" aria-label="Key">
    <li><i class="swatch ordinary"></i>"Order"</li>
    <li><i class="swatch contracted"></i>"Under contract"</li>
    <li>"In a run past the limit of:"</li>
    for level in Level.all {
      <li><i class="swatch {level.name}"></i>{level.approver}</li>
    }
  </ul>
}
