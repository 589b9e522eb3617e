// One histogram for each limit, of the orders that come near it.
import ../rules/bunching {
  Bunching, band_count, band_percent, first_band, is_just_over, is_just_under, last_band,
  limit_band, measure,
}
import ../rules/filter { AmountRange, Filter }
import ../rules/limits { Level }
import ../rules/order { Order }
import ../state/brush
import ../state/current
import ../state/focus

const band_width = 100.0 / F64(band_count)

pub view Histograms() {
  // These follow the department but not the amounts, which are brushed on them.
  live by_department = Filter { department: focus.department }
  live orders = current.uncontracted.filter(order => @by_department.matches(order, current.town))

  <section class="panel" aria-labelledby="bunching-title">
    <header>
      <h2 id="bunching-title">"Where amounts bunch"</h2>
      <p class="hint">
        "Orders without a contract, as a share of the limit on their date. Brush by dragging, or with the arrow keys and Shift."
      </p>
    </header>
    <div class="three">
      for level in Level.all { <Histogram level={level} orders={@orders}/> }
    </div>
  </section>
}

view Histogram(level: Level, orders: List<Order>) {
  live found = measure(orders, level, current.town.limits)
  live brushed: (Int, Int)? = if brush.amounts is :bands(of, low, high) and of == level {
    (low, high)
  } else {
    none
  }

  // An arrow goes to the next bar, and with Shift it adds that bar to the brush.
  fn brush_by_key(key: KeyEvent) {
    if key.key is not "ArrowLeft" | "ArrowRight" or key.alt or key.ctrl or key.meta { return }
    key.prevent_default()

    (low, high) = @brushed else return brush.choose(:bands(level, limit_band, limit_band))
    next = (if key.key == "ArrowLeft" { low - 1 } else { high + 1 }).clamp(first_band, last_band)
    brush.choose(
      if key.shift {
        :bands(level, min(low, next), max(high, next))
      } else {
        :bands(level, next, next)
      }
    )
  }

  <figure class="histogram {level.name}">
    <figcaption>
      <strong>"{level.approver}’s limit"</strong>
      <span class="strength {@found.strength().name}">{@found.strength().label}</span>
    </figcaption>
    <svg
      class="brushable"
      role="slider"
      tabindex="0"
      aria-valuemin={first_band * band_percent}
      aria-valuemax={last_band * band_percent}
      aria-valuenow={(@brushed?.1 else limit_band) * band_percent}
      on.keydown={brush_by_key(event)}
      aria-label="Orders by their share of the {level.approver}’s limit"
      on.pointerdown={brush.begin(event)}
      on.pointermove={brush.drag(event, (start_x, _) => bands_between(level, start_x, event))}
      on.pointerup={brush.finish(event)}
      on.click={if brush.was_click { brush.toggle(bands_between(level, event.x, event)) }}
      on.pointercancel={brush.cancel()}
    >
      if @brushed is some((low, high)) {
        <rect
          class="brushed"
          x="{F64(low - first_band) * band_width}%"
          width="{F64(high - low + 1) * band_width}%"
          height="100%"
        />
      }
      <Bars found={@found}/>
      <line class="limit" x1="50%" x2="50%" y2="100%"/>
    </svg>
    <div class="axis" aria-hidden="true"><span>"50%"</span><b>"limit"</b><span>"150%"</span></div>
    <p class="sides">
      <BandsButton
        bands={:bands(level, limit_band - 1, limit_band)}
        label="{@found.just_under} just under"
      />
      <BandsButton
        bands={:bands(level, limit_band + 1, limit_band + 2)}
        label="{@found.just_over} just over"
      />
    </p>
  </figure>
}

fn bands_between(level: Level, start_x: F64, event: PointerEvent) -> AmountRange {
  (start, end) = (band_at(start_x / event.width), band_at(event.x / event.width))
  :bands(level, min(start, end), max(start, end))
}

fn band_at(across: F64) -> Int {
  first_band + (across * F64(band_count)).floor().to_int_clamped(0, band_count - 1)
}

view BandsButton(bands: AmountRange, label: Str) {
  <button
    class="small"
    aria-pressed={brush.amounts == bands}
    data-tip="Within 10% of the limit"
    on.click={brush.toggle(bands)}
  >
    {label}
  </button>
}

view Bars(found: Bunching) {
  // The scale has a floor, so that one or two orders don't look like a peak.
  live tallest = max(found.counts.max() else 0, 8)

  for at, count in found.counts key at {
    band = first_band + at
    height = F64(count) / F64(@tallest) * 95.0
    <rect
      class="bar"
      class.under={is_just_under(band)}
      class.over={is_just_over(band)}
      x="{F64(at) * band_width + 0.4}%"
      y="{100.0 - height}%"
      width="{band_width - 0.8}%"
      height="{height}%"
      data-tip="{count.with_noun("order", "orders")} over {(band - 1) * band_percent}% and up to {band * band_percent}%"
    />
  }
}
