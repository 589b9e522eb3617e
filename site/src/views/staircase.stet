// The run's total, order by order. Each order stands on the ones before it, under the limit of its
// own date.
import ../rules/dates
import ../rules/order { Euros }
import ../rules/runs { Run }
import ../state/current
import ./words

// With more orders than this, their dates don't fit under them.
const most_labels = 8

pub view Staircase(run: Run) {
  live limits = run.parts.map(order => current.town.limits.on(order.day, run.level))
  live totals = running_totals(run)
  live highest = max(run.total(), @limits.max() else 0)
  live column = 100.0 / F64(run.parts.size)

  <figure class="staircase {run.level.name}" class.long={run.parts.size > 50}>
    <svg role="img" aria-label="The total of the orders, as it climbs past the limit">
      for at, order in run.parts {
        left = F64(at) * @column
        so_far = @totals[at]
        limit_depth = 100.0 - height_of(@limits[at], @highest)
        <rect
          class.past={at >= run.tipping_at}
          x="{left + @column * 0.08}%"
          y="{100.0 - height_of(so_far, @highest)}%"
          width="{@column * 0.84}%"
          height="{height_of(order.net, @highest)}%"
          rx="2"
          data-tip="{words.exact(order.net)} makes {words.exact(so_far)}"
        />
        <line x1="{left}%" x2="{left + @column}%" y1="{limit_depth}%" y2="{limit_depth}%"/>
        if at == 0 {
          <text class="limit" y="{limit_depth}%" dy="-5">"Limit {words.short(@limits[at])}"</text>
        } else if @limits[at] != @limits[at - 1] {
          <text class="limit later" x="100%" y="{limit_depth}%" dx="4" dy="4">
            "Limit {words.short(@limits[at])}"
          </text>
        }
        if run.parts.size <= most_labels {
          <text class="day" x="{left + @column / 2.0}%" y="100%" dy="14">
            {dates.day_and_month(order.day)}
          </text>
        }
      }
    </svg>
  </figure>
}

fn running_totals(run: Run) -> List<Euros> {
  var totals = List<Euros>()
  for order in run.parts { totals.push((totals.last() else 0) + order.net) }
  totals
}

// The highest amount leaves room above it for a label.
fn height_of(amount: Euros, highest: Euros) -> F64 { F64(amount.units) / F64(highest.units) * 88.0 }
