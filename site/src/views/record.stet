import browser
import icons { Icon }
import ../rules/order { Order }
import ../rules/record { Entry, make_record }
import ../state/current
import ../state/reviews
import ../state/selection
import ./history { History }
import ./spreadsheet
import ./words

// The button that last opened a case file from the record, to give it the focus back.
pub var opener: HtmlName = "record"

pub view Record() {
  live entries = make_record(reviews.book, current.town.orders, current.all_groups)

  fn download() {
    Files.download(File([spreadsheet.write_record(@entries)], "record-of-decisions.csv"))
  }

  <div id="record" class="record" tabindex="-1">
    <header>
      <h2>"Record of decisions"</h2>
      <button class="ghost small" disabled={@entries.is_empty()} on.click={download()}>
        <Icon name={icons.download}/>"Download CSV"
      </button>
    </header>
    if @entries.is_empty() {
      <p class="empty">"{current.town.name} has no notes or decisions yet."</p>
    } else {
      <p class="hint">
        "Everything noted or decided in {current.town.name}, however it’s grouped or filtered now."
      </p>
      <ol>
        for entry in @entries key words.order_numbers(entry.review.order_ids) {
          <RecordEntry entry={entry}/>
        }
      </ol>
    }
  </div>
}

view RecordEntry(entry: Entry) {
  <li class="on-record">
    <div class="line">
      <strong class="supplier">{entry.orders.first()?.supplier else "Unknown supplier"}</strong>
      if entry.total() is some(total) { <strong class="net-total">{words.exact(total)}</strong> }
    </div>
    <div class="line hint">
      <span class="purpose">{entry.orders.first()?.purpose else ""}</span>
      if entry.total() is none { "The town doesn’t have all these orders." } else { "Net total" }
    </div>
    <div class="orders">
      <span class="hint">"Orders"</span>
      for at, id in entry.review.order_ids key at {
        if entry.orders.first_where(order => order.id == id) is some(order) {
          <OrderLink order={order} entry={entry}/>
        } else {
          <span>"{id}"</span>
        }
      }
    </div>
    if entry.is_regrouped {
      <p class="regrouped hint">"These orders are now grouped differently."</p>
    }
    <History steps={entry.review.history}/>
    if not entry.review.note.is_empty() { <p class="note">{entry.review.note}</p> }
  </li>
}

// An order can be in several entries, so its button's id has to name the entry too. Its place won't
// do, since a verdict moves it, and a list of all its numbers could be too long. After a load, two
// entries can have the same first order and size. Their other numbers then differ, so their sums
// nearly always do. If those tie too, Back may give the focus to this order in the other entry.
fn fingerprint(entry: Entry) -> Text {
  ids = entry.review.order_ids
  "{ids[0]}-{ids.size}-{entry.orders.sum(order => order.id)}"
}

view OrderLink(order: Order, entry: Entry) {
  live id: HtmlName = "record-{fingerprint(entry)}-{order.id}"

  fn open_case() {
    @opener = @id
    selection.select(order)
    Window.focus("close-case")
  }

  <button id={@id} class="link" aria-label="Open order {order.id}" on.click={open_case()}>
    "{order.id}"
  </button>
}
