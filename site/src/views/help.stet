import widgets/dialog
import widgets/shortcuts { Command }

pub type Shortcut = next_run | previous_run | back | help

pub const commands: List<Command<Shortcut>> = [
  Command { id: :next_run, label: "Next run", keys: "j" },
  Command { id: :previous_run, label: "Previous run", keys: "k" },
  Command { id: :back, label: "Cancel a drag, or go back to the list", keys: "escape" },
  Command { id: :help, label: "Show this help", keys: "?" },
]

pub view Help(on.close) {
  <dialog.Dialog class="help" aria-labelledby="help-title" on.close={on.close()}>
    <header class="row">
      <h2 id="help-title">"How it works"</h2>
      <button class="ghost small end" on.click={on.close()}>"Close"</button>
    </header>
    <p>
      "A large purchase needs someone’s signature. Cut into small orders, it can slip past them. This page looks for the traces that leaves, in six towns where every name, order and limit is made up, or in your own, from files that you load."
    </p>
    <p>
      <b>"Limits. "</b>
      "Each order is judged by its amount before tax, to the cent, against the limit in force on its date. An order that’s exactly at a limit is within it."
    </p>
    <p>
      <b>"Groups. "</b>
      "Orders to one supplier for one purpose form a group, for as long as each follows the last within the days that you’ve set. Orders under a contract are left out."
    </p>
    <p>
      <b>"Runs. "</b>
      "The orders of a group that each stayed within a limit are added up, in date order. If the total ever stands above the limit on the date of the order just added, the group is a run."
    </p>
    <p>
      <b>"Bunching. "</b>
      "The orders in the 10% just under a limit are compared with those in the 10% just over it. A surplus underneath is called possible bunching at two standard deviations, and strong at three. But orders also thin out as amounts rise. So bunching is only reported if those just under outnumber the orders in the 10% below them (over 80% of the limit, up to and including 90%), or are at least twice as many as those just over."
    </p>
    <p>
      <b>"Filters. "</b>
      "A run stays on the list if any of its orders matches. The others are then drawn paler, and still count toward its total."
    </p>
    <shortcuts.Sheet commands={commands}/>
  </dialog.Dialog>
}
