// The review list, and the case file that covers it while an order is selected. A narrow window has
// no room for that beside the charts, so there it's a sheet.
import icons { Icon }
import widgets/dialog
import ../rules/groups { Group }
import ../state/selection
import ./case_file { CaseFile }
import ./review_list { ReviewList }

const wide_window = "(width >= 64rem)"

var is_wide = Window.matches_media(wide_window)

task follow_window {
  loop {
    await Window.wait_for(["resize"])
    @is_wide = Window.matches_media(wide_window)
  }
}

pub view Side() {
  <aside
    id="review"
    class="side-pane"
    aria-label="Review list"
    inert={@is_wide and selection.group is not none}
  >
    <ReviewList/>
  </aside>
  if selection.group is some(group) {
    if @is_wide {
      <aside class="side-pane" aria-label="Selected orders" key={group.first().id}>
        <OpenCase group={group}/>
      </aside>
    } else {
      <dialog.Sheet
        side={:bottom}
        class="case-sheet"
        aria-label="Selected orders"
        on.close={selection.clear()}
      >
        <OpenCase group={group}/>
      </dialog.Sheet>
    }
  }
}

view OpenCase(group: Group) {
  <div class="case-bar">
    <button id="close-case" class="ghost small" on.click={close_case()}>
      <Icon name={icons.arrow_left}/>"Back"
    </button>
  </div>
  <CaseFile group={group}/>
}

// A sheet gives the focus back by itself.
pub fn close_case() {
  if @is_wide and selection.run is some(run) { Window.focus("run-{run.id()}") }
  selection.clear()
}
