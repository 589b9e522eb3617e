import widgets/tabs
import widgets/tooltips
import ./state/brush
import ./views/filter_bar { FilterBar }
import ./views/histograms { Histograms }
import ./views/masthead { Masthead }
import ./views/order_book { OrderBook }
import ./views/rule_book { RuleBook }
import ./views/scatter { Scatter }
import ./views/side { Side }
import ./views/timelines { Timelines }

view Page() {
  <div class="desk" on.keydown.escape={brush.cancel()}>
    <main>
      <Masthead/>
      <FilterBar/>
      <Histograms/>
      <Scatter/>
      <Details/>
    </main>
    <Side/>
    <tooltips.Tooltips delay={100ms}/>
  </div>
}

table Detail | label: Str {
  timelines  | "Supplier timelines"
  orders     | "Orders"
  rules      | "Limits and contracts"
}

view Details() {
  var shown = Detail.timelines

  <section class="panel" aria-label="Details">
    <tabs.Tabs
      id="details"
      aria-label="Details"
      items={Detail.all}
      selected={@shown}
      on.select={@shown = value}
    >
      view label(detail) { {detail.label} }
    </tabs.Tabs>
    <tabs.Panel id="details">
      match @shown {
        :timelines => <Timelines/>
        :orders => <OrderBook/>
        :rules => <RuleBook/>
      }
    </tabs.Panel>
  </section>
}
