// The review list or the record, and the case file that covers them while an order is selected. A
// narrow window has no room for that beside the charts, so there it's a sheet.
import icons { Icon }
import widgets/dialog
import widgets/tabs
import ../rules/groups { Group }
import ../state/focus
import ../state/selection
import ./case_file { CaseFile }
import ./record { Record }
import ./review_list { ReviewList }

const wide_window = "(width >= 64rem)"

table Pane | label: Str {
  list     | "Review list"
  record   | "Record of decisions"
}

var shown = Pane.list
var is_wide = Window.matches_media(wide_window)

task follow_window {
  loop {
    await Window.wait_for(["resize"])
    @is_wide = Window.matches_media(wide_window)
  }
}

// A key never leaves a dialog, so the sheet has to pass its own on to the page's shortcuts.
pub view SidePane(on.sheet_key: KeyEvent) {
  <aside
    id="review"
    class="side-pane"
    aria-label="Review list"
    inert={@is_wide and selection.group is not none}
  >
    <tabs.Tabs
      id="panes"
      aria-label="List or record"
      items={Pane.all}
      selected={@shown}
      on.select={@shown = value}
    >
      view label(pane) { {pane.label} }
    </tabs.Tabs>
    <tabs.Panel id="panes">
      match @shown {
        :list => <ReviewList/>
        :record => <Record/>
      }
    </tabs.Panel>
  </aside>
  if selection.group is some(group) {
    if @is_wide {
      <aside class="side-pane" aria-label="Selected orders" id="case">
        <OpenCase group={group}/>
      </aside>
    } else {
      <dialog.Sheet
        side={:bottom}
        id="case"
        class="case-sheet"
        aria-label="Selected orders"
        on.close={selection.clear()}
        on.keydown={on.sheet_key(event)}
      >
        <OpenCase group={group}/>
      </dialog.Sheet>
    }
  }
}

view OpenCase(group: Group) {
  task start_at_top {
    restart on group.first().id

    Window.scroll("case", 0, 0)
  }

  <div class="case-bar">
    <button id="close-case" class="ghost small" on.click={close_case()}>
      <Icon name={icons.arrow_left}/>"Back"
    </button>
    if selection.place is some(at) {
      <span id="place" class="hint">"Run {at + 1} of {focus.shown_runs.size}"</span>
      <button
        class="ghost small icon"
        aria-label="Previous run"
        disabled={at == 0}
        on.click={selection.step(-1)}
      >
        <Icon name={icons.chevron_up}/>
      </button>
      <button
        class="ghost small icon"
        aria-label="Next run"
        disabled={at + 1 == focus.shown_runs.size}
        on.click={selection.step(1)}
      >
        <Icon name={icons.chevron_down}/>
      </button>
    }
  </div>
  <CaseFile group={group}/>
}

// A sheet gives the focus back by itself.
pub fn close_case() {
  if @is_wide and selection.group is not none {
    match @shown {
      :list => if selection.run is some(run) { Window.focus("run-{run.id()}") }
      :record => Window.focus(record.opener)
    }
  }

  selection.clear()
}
