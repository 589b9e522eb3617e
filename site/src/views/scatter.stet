// Every order by its date and amount, with the limits stepping across them.
import ../rules/bunching { limit_band }
import ../rules/limits { Level }
import ../rules/order { Day, Euros, Order }
import ../rules/town { Period }
import ../state/brush
import ../state/current
import ../state/focus
import ../state/selection
import ./marks { Legend, LimitChanges, Mark, Spot, TimeAxis, select_clicked, tone }
import ./words

// A limit's label needs this much of the chart's width, as a percentage.
const label_room = 15.0

// Thousands of dots would run together, and hide the limits.
live is_crowded = current.town.orders.size > 3000

// Faded dots can hardly be seen, so they go underneath, where they take no click from the others.
live dots = spots_of(current.town.orders, if @is_crowded { 1.5 } else { 2.5 })
  .sorted_by(spot => focus.matching_ids.has(spot.order.id))

// The halos of a long group would cover the whole chart.
live halos: List<Spot> = if selection.orders.size > 200 {
  []
} else {
  spots_of(selection.orders, 11.0)
}

live revealed = spots_of(selection.orders, 4.0)

fn spots_of(orders: [Order], radius: F64) -> List<Spot> {
  orders.map(order => Spot { order, depth: marks.axes.amount_depth(order.net), radius })
}

pub view Scatter() {
  <section class="panel" aria-labelledby="scatter-title">
    <header>
      <h2 id="scatter-title">"Every order, and the limits of its day"</h2>
      <p class="hint">"Drag up or down to brush amounts."</p>
    </header>
    <div class="frame" style.--characters="{words.short(marks.axes.highest).char_count()}">
      <div class="amount-axis" aria-hidden="true">
        for at, tick in marks.axes.amount_ticks() key at {
          <span style.top="{marks.axes.amount_depth(tick)}%">{words.short(tick)}</span>
        }
      </div>
      // allow(a11y): the timelines and the table of orders select any order by keyboard.
      <svg
        id="scatter"
        class="brushable"
        class.crowded={@is_crowded}
        role="img"
        aria-label="Orders by date and net amount"
        on.pointerdown={brush.begin(event)}
        on.pointermove={sweep(event)}
        on.pointerup={brush.finish(event)}
        on.click={if brush.was_click { select_clicked(@dots + @halos + @revealed, event) }}
        on.pointercancel={brush.cancel()}
      >
        <Brushed/>
        if not @is_crowded { <LimitLines/> }
        <Dots/>
        if @is_crowded { <LimitLines/> }
        <LimitLabels/>
        <Revealed/>
      </svg>
      <div class="under"><TimeAxis/></div>
    </div>
    <Legend/>
  </section>
}

fn sweep(event: PointerEvent) {
  brush.drag(event, (_, start_y) => {
    start = marks.axes.amount_at(start_y / event.height * 100.0)
    end = marks.axes.amount_at(event.y / event.height * 100.0)
    :euros(min(start, end), max(start, end))
  })
}

// A range of bands steps up and down with its limit.
view Brushed() {
  match brush.amounts {
    :everything => {}
    :euros(low, high) => <Stripe
      from={current.town.first_day}
      to={current.town.last_day}
      low={low else 0}
      high={high else marks.axes.highest}
    />
    :bands(level, low, high) => for period in marks.periods {
      band = period.ladder.at(level).div(limit_band, :half_up)
      <Stripe from={period.from} to={period.to} low={band * (low - 1)} high={band * high}/>
    }
  }
}

view Stripe(from: Day, to: Day, low: Euros, high: Euros) {
  <rect
    class="brushed"
    x="{marks.axes.day_edge(from)}%"
    y="{marks.axes.amount_depth(high)}%"
    width="{marks.axes.day_edge(to + 1) - marks.axes.day_edge(from)}%"
    height="{max(marks.axes.amount_depth(low) - marks.axes.amount_depth(high), 0.0)}%"
  />
}

view Dots() {
  for spot in @dots key spot.order.id {
    <Mark
      spot={spot}
      class="dot {tone(current.standings.of(spot.order))}"
      class.faded={not focus.matching_ids.has(spot.order.id)}
      data-order={spot.order.id}
    />
  }
}

// The selected group is drawn again on top, so that no other dot covers it.
view Revealed() {
  for spot in @halos key spot.order.id { <Mark spot={spot} class="halo"/> }
  for spot in @revealed key spot.order.id {
    <Mark spot={spot} class="revealed {tone(current.standings.of(spot.order))}"/>
  }
}

view LimitLines() {
  <LimitChanges/>
  for period in marks.periods {
    for level in Level.all {
      depth = marks.axes.amount_depth(period.ladder.at(level))
      <line
        class="limit {level.name}"
        x1="{marks.axes.day_edge(period.from)}%"
        x2="{marks.axes.day_edge(period.to + 1)}%"
        y1="{depth}%"
        y2="{depth}%"
      />
    }
  }
}

fn has_room_for_labels(period: Period) -> Bool {
  marks.axes.day_edge(period.to + 1) - marks.axes.day_edge(period.from) >= label_room
}

view LimitLabels() {
  for period in marks.periods if has_room_for_labels(period) {
    for level in Level.all {
      limit = period.ladder.at(level)
      <text
        class="limit-label {level.name}"
        x="{marks.axes.day_edge(period.from)}%"
        y="{marks.axes.amount_depth(limit)}%"
        dx="4"
        dy="-5"
      >
        {words.short(limit)}
      </text>
    }
  }
}
