// A lane for each supplier. Each order of a group is drawn a step above the one before, so that
// orders a day apart don't cover each other, and a run stands up from the line.
import ../rules/groups { Group }
import ../rules/order { Order }
import ../rules/timelines { Lane, find_lanes }
import ../state/current
import ../state/focus
import ../state/selection
import ./marks { LimitChanges, Mark, Spot, TimeAxis, select_clicked, tone }
import ./paging { PageButtons, pager }
import ./words

// These are percentages of a lane's height.
const baseline = 80.0
const tallest_climb = 62.0
const tallest_step = 18.0

const lanes_a_page = 20

pub view Timelines() {
  live lanes = find_lanes(current.town, current.all_groups, focus.filter, selection.order)
  live selected_at = @lanes.find_where(lane => selection.order?.supplier == lane.supplier)

  // Each order that's selected brings up its lane, even if the last one was in that lane too.
  live pages = pager(@lanes, lanes_a_page, @selected_at, also_follows: selection.order)

  if @lanes.is_empty() {
    <p class="empty">"No orders match these filters."</p>
  } else {
    <p class="hint">
      "Related orders stack up, and a larger dot is a larger amount. Click any order to see its whole group."
    </p>
    for lane in @pages.shown { <LaneRow lane={lane}/> }
    <div class="lane axis"><div></div><TimeAxis/></div>
    <PageButtons pages={@pages} label="Suppliers"/>
  }
}

fn climb(group: Group) -> List<Spot> {
  step = min(tallest_step, tallest_climb / F64(max(group.orders.size - 1, 1)))
  List.filled_by(group.orders.size, at => bead_at(group.orders[at], baseline - F64(at) * step))
}

fn spots_in(lane: Lane) -> List<Spot> {
  on_the_line = lane.contracted.map(order => bead_at(order, baseline))
  (on_the_line + lane.groups.flat_map(climb)).sorted_by(spot => (spot.order.day, spot.order.id))
}

// A dot grows with its amount.
fn bead_at(order: Order, depth: F64) -> Spot {
  Spot { order, depth, radius: (1.8 + F64(order.net.units).sqrt() / 330.0).clamp(2.0, 8.0) }
}

view LaneRow(lane: Lane) {
  live spots = spots_in(lane)
  live selected_at = @spots.find_where(spot => selection.order == spot.order)

  // Larger beads are drawn first, so that they don't hide smaller ones.
  live stacked = @spots.sorted_by(spot => -spot.order.net.units)

  fn step(direction: Int) {
    next = @selected_at.map(at => Int(at) + direction) else 0
    if @spots.get(next) is some(spot) { selection.select(spot.order) }
  }

  <div class="lane supplier">
    <div class="label">
      <strong>{lane.supplier}</strong>
      <small>
        if lane.runs.is_empty() {
          "No runs"
        } else {
          "{lane.runs.size.with_noun("run", "runs")} · {words.exact(lane.total_in_runs())}"
        }
      </small>
    </div>
    <svg
      role="slider"
      tabindex="0"
      aria-valuemin="0"
      aria-valuemax={@spots.size - 1}
      aria-valuenow={@selected_at else 0}
      aria-valuetext={
        @selected_at.map(at => words.describe(@spots[at].order)) else "No order selected"
      }
      on.keydown.left.prevent={step(-1)}
      on.keydown.right.prevent={step(1)}
      aria-label="Orders to {lane.supplier} over time"
      on.click={select_clicked(@stacked, event)}
    >
      <line class="base" x2="100%" y1="{baseline}%" y2="{baseline}%"/>
      <LimitChanges/>
      for group in lane.groups if group.orders.size > 1 key group.first().id {
        <Thread group={group}/>
      }
      for spot in @stacked key spot.order.id { <Bead spot={spot}/> }
    </svg>
  </div>
}

view Thread(group: Group) {
  live spots = climb(group)
  live is_revealed = selection.order_ids.has(group.first().id)

  for at in 1..@spots.size {
    (from, to) = (@spots[at - 1], @spots[at])
    <line
      class="thread"
      class.revealed={@is_revealed}
      x1="{marks.axes.day_middle(from.order.day)}%"
      y1="{from.depth}%"
      x2="{marks.axes.day_middle(to.order.day)}%"
      y2="{to.depth}%"
    />
  }
}

view Bead(spot: Spot) {
  <Mark
    spot={spot}
    class="bead {tone(current.standings.of(spot.order))}"
    class.faded={not focus.matching_ids.has(spot.order.id)}
    class.revealed={selection.order_ids.has(spot.order.id)}
    data-order={spot.order.id}
  />
}
