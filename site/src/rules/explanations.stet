// The innocent explanations that a run's own orders suggest. None of them clears a run, or changes
// its priority. That's for the officer to decide.
import time
import ./contracts { Contract }
import ./limits { Limits }
import ./order { Day, Euros, Order }
import ./runs { Run }
import ./town { Town }

// A contract that ended or began this many days from a run may have something to do with it.
const days_near_contract = 90

pub type Explanation =
  | emergency(urgent: Size)
  | contract_ended(Contract)
  | contract_coming(Contract)
  | limit_changed(on: Day)
  | follow_up(larger: Order)
  | fixed_price(price: Euros, times: Size)
  | separate_departments(Size)
  | separate_sites(Size)
  | two_budget_years
  | barely_over(by: Euros)
  | unforeseen

spec fn limit_moves_during(run: Run, limits: Limits) -> Bool {
  any day: Day {
    run.parts[0].day <= day <= run.parts[run.parts.size - 1].day
      and limits.on(day, run.level) != limits.on(run.parts[0].day, run.level)
  }
}

spec fn mentions_the_limit(explanations: [Explanation]) -> Bool {
  any explanation in explanations { explanation is :limit_changed(_) }
}

// What an explanation says of the run is so. That a need grew says nothing about the records.
spec fn is_true_of(explanation: Explanation, run: Run, town: Town) -> Bool {
  first = run.parts[0]
  last = run.parts[run.parts.size - 1]
  match explanation {
    :emergency(urgent) => 0 < urgent == run.parts.count(order => order.is_urgent)
    :contract_ended(contract) =>
      is_its_contract(contract, first, town) and first.day - 90 <= contract.last_day < first.day
    :contract_coming(contract) =>
      is_its_contract(contract, first, town) and last.day < contract.first_day <= last.day + 90
    :limit_changed(day) => first.day < day <= last.day
      and town.limits.on(day, run.level) != town.limits.on(day - 1, run.level)
    :follow_up(larger) => run.group.orders.has(larger) and not run.parts.has(larger)
    :fixed_price(price, times) => 3 <= times == run.parts.count(order => order.net == price)
    :barely_over(excess) => excess == run.total() - run.limit(town.limits)
      and excess.units * 10 <= run.limit(town.limits).units
    :separate_departments(_) => run.parts.any(order => order.department != first.department)
    :separate_sites(_) => any one in run.parts {
      any other in run.parts {
        one.site != "" and other.site != "" and one.site != other.site
      }
    }
    :two_budget_years => year(first.day) != year(last.day)
    :unforeseen => true
  }
}

spec fn is_its_contract(contract: Contract, order: Order, town: Town) -> Bool {
  town.contracts.has(contract)
    and contract.supplier == order.supplier
    and contract.purpose == order.purpose
}

// The most specific come first.
pub fn explain(run: Run, town: Town) -> List<Explanation> {
  // Nobody goes on the review list without something that could speak for them.
  claim not result.is_empty()

  // If the run's limit moved between its first order and its last, the officer is always told.
  claim if limit_moves_during(run, town.limits) { mentions_the_limit(result) }

  // Nor is a run talked down with an excuse that the records don't bear out.
  claim every explanation in result { is_true_of(explanation, run, town) }

  var found = from_circumstances(run, town) + from_orders(run)
  limit = run.limit(town.limits)
  if run.total() * 10 <= limit * 11 { found.push(:barely_over(run.total() - limit)) }
  if found.size < 2 { found.push(:unforeseen) }
  found
}

fn from_circumstances(run: Run, town: Town) -> List<Explanation> {
  claim if limit_moves_during(run, town.limits) { mentions_the_limit(result) }
  claim every explanation in result { is_true_of(explanation, run, town) }

  (first, last) = (run.parts[0], run.parts[run.parts.size - 1])
  var found = List<Explanation>()

  urgent = run.parts.count(order => order.is_urgent)
  if urgent > 0 { found.push(:emergency(urgent)) }

  for contract in town.contracts.filter(it => it.is_for(first)) {
    if 0 < first.day - contract.last_day <= days_near_contract {
      found.push(:contract_ended(contract))
    }

    if 0 < contract.first_day - last.day <= days_near_contract {
      found.push(:contract_coming(contract))
    }
  }

  for day in town.limits.moves(run.level, first.day, last.day) { found.push(:limit_changed(day)) }

  if year(first.day) != year(last.day) { found.push(:two_budget_years) }
  found
}

fn from_orders(run: Run) -> List<Explanation> {
  claim every town: Town {
    every explanation in result { is_true_of(explanation, run, town) }
  }

  var found = List<Explanation>()
  counted = Set.of(run.parts.map(order => order.id))
  if run.group.orders.first_where(order => not counted.has(order.id)) is some(larger) {
    found.push(:follow_up(larger))
  }

  times_priced = count_prices(run.parts)
  if run.parts.first_where(order => times_priced[order.net] >= 3) is some(repeated) {
    found.push(:fixed_price(repeated.net, times_priced[repeated.net]))
  }

  departments = Set.of(run.parts.map(order => order.department)).size
  if departments > 1 { found.push(:separate_departments(departments)) }

  sites = Set.of(run.parts.map(order => order.site).filter(site => site != "")).size
  if sites > 1 { found.push(:separate_sites(sites)) }
  found
}

fn count_prices(orders: [Order]) -> Map<Euros, Size> {
  claim every price: Euros {
    (result.get(price) else 0) == orders.count(order => order.net == price)
  }

  var counts = Map<Euros, Size>()
  for order in orders { counts.get_or_insert(order.net, 0) += 1 }
  counts
}

fn year(day: Day) -> Int { time.Date.from_day_number(day).year }
