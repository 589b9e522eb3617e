import widgets/tabs
import widgets/tooltips
import ./state/brush
import ./state/records
import ./views/filter_bar { FilterBar }
import ./views/histograms { Histograms }
import ./views/order_book { OrderBook }
import ./views/rule_book { RuleBook }
import ./views/scatter { Scatter }
import ./views/side { Side }
import ./views/timelines { Timelines }

view Page() {
  <div class="desk" on.keydown.escape={brush.cancel()}>
    <main>
      <header class="masthead">
        <h1>"Orders " <span>"Under the Limit"</span></h1>
        <p id="summary">
          "{records.town.name} placed {records.town.orders.size.with_commas()} orders in 2025 and 2026. "
          <strong>"{records.all_runs.size.with_noun("run", "runs")} of small orders"</strong>
          " went past an approval limit that none of them passed alone. The town and its orders are invented."
        </p>
      </header>
      <FilterBar/>
      <Histograms/>
      <Scatter/>
      <Details/>
    </main>
    <Side/>
    <tooltips.Tooltips delay={100ms}/>
  </div>
}

table Detail | label: Str {
  timelines  | "Supplier timelines"
  orders     | "Orders"
  rules      | "Limits and contracts"
}

view Details() {
  var shown = Detail.timelines

  <section class="panel" aria-label="Details">
    <tabs.Tabs
      id="details"
      aria-label="Details"
      items={Detail.all}
      selected={@shown}
      on.select={@shown = value}
    >
      view label(detail) { {detail.label} }
    </tabs.Tabs>
    <tabs.Panel id="details">
      match @shown {
        :timelines => <Timelines/>
        :orders => <OrderBook/>
        :rules => <RuleBook/>
      }
    </tabs.Panel>
  </section>
}
