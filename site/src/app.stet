import widgets/dialog
import widgets/shortcuts
import widgets/tabs
import widgets/toasts
import widgets/tooltips
import ./loading/ledger { Ledger }
import ./state/brush
import ./state/current
import ./state/loaded
import ./state/saving
import ./state/selection
import ./state/shelves
import ./views/filter_bar { FilterBar }
import ./views/help { Help, Shortcut, commands }
import ./views/histograms { Histograms }
import ./views/loader { Loader }
import ./views/masthead { Masthead }
import ./views/order_book { OrderBook }
import ./views/rule_book { RuleBook }
import ./views/scatter { Scatter }
import ./views/side { SidePane, close_case }
import ./views/timelines { Timelines }

// What can't be read is only ever discarded after a yes.
claim before shelves.discard(_) { dialog.confirm returned true }
claim before loaded.discard(_) { dialog.confirm returned true }

// No order is removed without a yes either.
claim before Ledger.remove_orders(_, _, _, _) { dialog.confirm returned true }

// A slot's own `change` goes on showing what it has failed to save, so only the settings use that.
claim never uses Storage.set except [saving.change_saved, current.set_gap, current.visit]

var shows_help = false

fn run_shortcut(shortcut: Shortcut) {
  match shortcut {
    :next_run => selection.step(1)
    :previous_run => selection.step(-1)
    :back => if brush.is_pressed { brush.cancel() } else { close_case() }
    :help => @shows_help = true
  }
}

view Page() {
  var keys = shortcuts.Listener()

  fn hear(key: KeyEvent) {
    if @keys.press(key, commands) is some(shortcut) { run_shortcut(shortcut) }
  }

  <div class="desk" on.keydown={hear(event)}>
    <main>
      <Masthead on.help={@shows_help = true}/>
      if current.is_own { <Loader/> }
      if not current.town.orders.is_empty() {
        <FilterBar/>
        <Histograms/>
        <Scatter/>
        <Details/>
      }
    </main>
    <SidePane on.sheet_key={hear(value)}/>
    if @shows_help { <Help on.close={@shows_help = false}/> }
    <dialog.ConfirmDialog/>
    <toasts.ToastList class="warnings"/>
    <tooltips.Tooltips delay={100ms}/>
  </div>
}

table Detail | label: Str {
  timelines  | "Supplier timelines"
  orders     | "Orders"
  rules      | "Limits and contracts"
}

view Details() {
  var shown = Detail.timelines

  <section class="panel details" aria-label="Details">
    <tabs.Tabs
      id="details"
      aria-label="Details"
      items={Detail.all}
      selected={@shown}
      on.select={@shown = value}
    >
      view label(detail) { {detail.label} }
    </tabs.Tabs>
    <tabs.Panel id="details">
      match @shown {
        :timelines => <Timelines/>
        :orders => <OrderBook/>
        :rules => <RuleBook/>
      }
    </tabs.Panel>
  </section>
}
