// Where the officer loads their own town's files or removes orders, and hears what came of it.
import browser
import icons { Icon }
import uploads
import widgets/dialog
import ../loading/cabinet { FileKind, LoadEffect }
import ../loading/files {
  contract_columns, limit_columns, optional_order_columns, order_columns, read_numbers,
}
import ../loading/ledger { Removal, Tally, most_orders }
import ../loading/sheet { Refusal }
import ../state/current
import ../state/focus
import ../state/loaded
import ../state/selection
import ../state/shelves
import ../state/today
import ./words

const most_faults_shown = 20

type Report = taken(Text) | refused(file_name: Text, why: Refusal)

pub view Loader() {
  var report: Report? = none

  action load(kind: FileKind, file: File) {
    queue if running

    @report = none
    name = Files.name(file)
    @report = {
      bytes = await read_file(file)
      effect = loaded.load(kind, bytes, today.read_clock().day_number(), shelves.own_recorded())
      Report.taken("{name} was loaded. {describe(effect)}")
    } catch Refusal(why) {
      :refused(name, why)
    }
  }

  action remove(file: File) {
    queue if running

    @report = none
    @report = await ask_and_remove(file) catch Refusal(why) { :refused(Files.name(file), why) }
  }

  // Another tab can change the town. The question goes too, since a refusal would then be unseen.
  task drop_question {
    on_exit(() => remove.stop())
    await sleep(forever)
  }

  <section class="panel loader" aria-labelledby="loader-title">
    <header>
      <h2 id="loader-title">"Your town’s files"</h2>
      <p class="hint">"They stay in this browser, and are sent nowhere."</p>
    </header>
    if current.town.orders.is_empty() { <Instructions/> }
    <div class="kinds">
      for kind in FileKind.all {
        <div class="kind {kind.name}">
          <CsvButton on.file={load(kind, value)}>
            <Icon name={icons.upload}/>"Load {kind.name}"
          </CsvButton>
          if kind == :orders {
            <CsvButton on.file={remove(value)}><Icon name={icons.trash}/>"Remove orders"</CsvButton>
          }
          <span class="holding">{holding(kind)}</span>
          if current.town.orders.is_empty() { <span class="hint">{columns(kind)}</span> }
        </div>
      }
    </div>
    <p id="taken" class="success" role="status">
      if @report is some(:taken(news)) { {news} }
    </p>
    if @report is some(:refused(file_name, why)) { <Refused file_name={file_name} why={why}/> }
  </section>
}

view CsvButton(children: view(), on.file: File) {
  <uploads.FileButton
    class="small"
    accept=".csv,text/csv"
    multiple={false}
    on.files={for file in value { on.file(file) }}
  >
    children()
  </uploads.FileButton>
}

fn read_file(file: File) -> List<u8> {
  await Files.read_bytes(file)
    else fail Refusal { reasons: ["It can’t be read. Try choosing it again."] }
}

// There's nothing to report if the officer cancels.
fn ask_and_remove(file: File) -> Report? {
  numbers = read_numbers(await read_file(file))
  removal = loaded.plan_removal(numbers, shelves.own_recorded())
  if removal.orders.is_empty() {
    return :taken("Your town has none of the numbers in {Files.name(file)}. Nothing was removed.")
  }

  count = removal.orders.size.with_noun("order", "orders")
  is_sure = await dialog.confirm(
    "Remove {count} from Your town?",
    detail: "The net total is {words.exact(removal.total())}. To get an order back, you’d have to load it again.",
    accept: "Remove",
    is_destructive: true,
  )
  if not is_sure { return none }

  loaded.remove(numbers, shelves.own_recorded(), removal)
  focus.forget_missing()
  selection.forget_missing()
  :taken("{count} removed, {removal.passed_over.with_noun("number", "numbers")} passed over.")
}

view Instructions() {
  <p id="instructions">
    "Load your approval limits first, then any contracts, and then up to {most_orders.with_commas()} orders. You can add each month’s orders as they come. Each file is CSV with semicolons, and its first row names the columns. Write dates as 31.03.2026 or 2026-03-31. Each invented town offers its three files as samples."
  </p>
}

fn columns(kind: FileKind) -> Text {
  match kind {
    :limits => limit_columns.join(", ")
    :contracts => contract_columns.join(", ")
    :orders => "{order_columns.join(", ")}, and optionally {optional_order_columns.join(" and ")} (yes or no)"
  }
}

fn holding(kind: FileKind) -> Text {
  (ledger, town) = (loaded.ledger, current.town)
  match kind {
    :limits => ledger.limits.size.with_noun("row of limits", "rows of limits")
    :contracts => ledger.contracts.size.with_noun("contract", "contracts")
    :orders if town.orders.is_empty() => "0 orders"
    :orders => "{town.orders.size.with_noun("order", "orders")}, from {town.suppliers.size.with_noun("supplier", "suppliers")} in {town.departments.size.with_noun("department", "departments")}"
  }
}

fn describe(effect: LoadEffect) -> Text {
  match effect {
    :replaced(kind) => "Its {kind.name} replace any earlier ones."
    :joined(Tally { added, corrected, unchanged }) => "{added.with_commas()} added, {corrected.with_commas()} corrected, {unchanged.with_commas()} unchanged."
  }
}

view Refused(file_name: Str, why: Refusal) {
  live shown = why.faults[..min(why.faults.size, most_faults_shown)]
  live more = why.faults.size - @shown.size

  <div id="refused" class="alert danger" role="alert">
    <strong>"{file_name} was refused, and nothing has changed."</strong>
    if not why.reasons.is_empty() { <p class="reasons">{why.reasons.join(" ")}</p> }
    if not @shown.is_empty() {
      <ul>
        for fault in @shown {
          <li><b>"Row {fault.number}: "</b>{fault.problems.join(" ")}</li>
        }
      </ul>
    }
    if @more > 0 {
      <p class="more">"And {@more.with_noun("more faulty row", "more faulty rows")}."</p>
    }
  </div>
}
