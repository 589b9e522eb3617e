// Each innocent explanation in words, with a way to check it.
import ../rules/dates
import ../rules/explanations { Explanation }
import ./words

pub data Advice { title: Text, detail: Text }

// Without its details, an explanation that fits twice is given once.
pub fn titles(explanations: [Explanation]) -> List<Text> {
  Set.of(explanations.map(it => advise(it).title)).keys()
}

pub fn advise(explanation: Explanation) -> Advice {
  match explanation {
    :emergency(urgent) => Advice {
      title: "An emergency",
      detail: "The run has {urgent.with_noun("order", "orders")} marked urgent. Ask for the damage report, and compare its date.",
    }
    :contract_ended(contract) => Advice {
      title: "A contract had just ended",
      detail: "{contract.number} ran out on {dates.in_words(contract.last_day)}. Ask whether an extension was signed but never recorded.",
    }
    :contract_coming(contract) => Advice {
      title: "A contract was on its way",
      detail: "{contract.number} began on {dates.in_words(contract.first_day)}. Ask whether these orders bridged the tender.",
    }
    :limit_changed(day) => Advice {
      title: "The limit moved",
      detail: "It changed on {dates.in_words(day)}, during this run. Ask when the purchase was planned.",
    }
    :follow_up(larger) => Advice {
      title: "Extras to a larger order",
      detail: "Order {larger.id}, for {words.exact(larger.net)}, needed this approval itself. Check whether that covered the rest.",
    }
    :fixed_price(price, times) => Advice {
      title: "A regular service",
      detail: "{times} orders cost exactly {words.exact(price)}. If that’s a list price, the remedy may be a contract.",
    }
    :separate_departments(count) => Advice {
      title: "Separate departments",
      detail: "{count} departments placed these orders. Ask whether they knew of each other’s.",
    }
    :separate_sites(count) => Advice {
      title: "Separate sites",
      detail: "The orders are for {count} places, and may be separate jobs. Compare the delivery notes.",
    }
    :two_budget_years => Advice {
      title: "Two budget years",
      detail: "The run crosses New Year. Ask whether the later orders had to wait for the new budget.",
    }
    :barely_over(excess) => Advice {
      title: "An estimate that slipped",
      detail: "The total is only {words.exact(excess)} over the limit. Ask for the first cost estimate.",
    }
    :unforeseen => Advice {
      title: "A need that grew",
      detail: "The later orders may not have been foreseeable. Ask whether one quote covered them all.",
    }
  }
}
