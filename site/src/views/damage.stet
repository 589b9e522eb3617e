import browser
import widgets/dialog
import ../rules/damage { Damage }
import ../state/loaded
import ../state/shelves

table Source   | file_name: Str  | what_stays: Str {
  logbooks     | "logbooks.txt"  | "The notes and decisions that the page shows"
  loaded_files | "your-town.txt" | "Your notes and decisions, and the orders that the page shows,"
}

pub view DamageWarnings() {
  if shelves.damaged.is_empty() and loaded.damaged.is_empty() { return }
  <div class="stack">
    for at, damage in shelves.damaged key at {
      <Warning source={:logbooks} text={damage.text} what="{whose(damage)} notes and decisions"/>
    }
    for at, damage in loaded.damaged key at {
      <Warning source={:loaded_files} text={damage.text} what="What was loaded into Your town"/>
    }
  </div>
}

view Warning(source: Source, text: Text, what: Str) {
  <div class="damage alert danger row" role="alert">
    "{what} can’t be read. What was saved is kept until you discard it."
    <div class="row">
      <button on.click={Files.download(File([text], source.file_name))}>
        "Download what was saved"
      </button>
      <button on.click={ask_to_discard(source, text)}>"Discard"</button>
    </div>
  </div>
}

fn whose(damage: Damage) -> Text {
  if damage.towns.is_empty() { return "Some of your saved" }
  damage.towns.map(town => "{town}’s").join(" and ")
}

action ask_to_discard(source: Source, text: Text) {
  skip if running

  is_sure = await dialog.confirm(
    "Discard what can’t be read?",
    detail: "You won’t be able to download it again. {source.what_stays} will stay.",
    accept: "Discard for good",
    decline: "Keep it",
    is_destructive: true,
  )
  if not is_sure { return }

  match source {
    :logbooks => shelves.discard(text)
    :loaded_files => loaded.discard(text)
  }
}
