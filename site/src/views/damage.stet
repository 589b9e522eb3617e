import browser
import widgets/dialog
import ../rules/shelf { Damage }
import ../state/reviews

pub view DamageWarnings() {
  if reviews.damaged.is_empty() { return }
  <div class="stack">
    for at, damage in reviews.damaged key at {
      <div class="damage alert danger row" role="alert">
        "{whose(damage)} notes and decisions can’t be read. What was saved is kept until you discard it."
        <div class="row">
          <button on.click={Files.download(File([damage.text], "logbooks.txt"))}>
            "Download what was saved"
          </button>
          <button on.click={ask_to_discard(damage)}>"Discard"</button>
        </div>
      </div>
    }
  </div>
}

fn whose(damage: Damage) -> Text {
  if damage.towns.is_empty() { return "Some of your saved" }
  damage.towns.map(town => "{town}’s").join(" and ")
}

action ask_to_discard(damage: Damage) {
  skip if running

  is_sure = await dialog.confirm(
    "Discard what can’t be read?",
    detail: "You won’t be able to download it again. The notes and decisions that the page shows will stay.",
    accept: "Discard for good",
    decline: "Keep it",
    is_destructive: true,
  )
  if is_sure { reviews.discard(damage.text) }
}
