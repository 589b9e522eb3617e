import ./order { Price }
import ./runs { find_run }
import ./samples { sample, sample_contract, sample_group, sample_run, sample_town }

fn reasons(orders: [(Day, Price)]) -> List<Explanation> { explain(sample_run(orders), sample_town) }

expect reasons([(0, 900), (1, 950)]) == [:unforeseen]
expect reasons([(0, 600), (1, 500)]) == [:barely_over(100), :unforeseen]
expect reasons([(0, 600), (1, 500.01)]) == [:unforeseen]
expect reasons([(0, 450), (7, 450), (14, 450)]) == [:fixed_price(450, 3), :unforeseen]
expect reasons([(0, 2000), (1, 900), (2, 950)]) == [:follow_up(sample(1, 0, 2000)), :unforeseen]
expect reasons([(364, 1900), (365, 1950)]) == [:two_budget_years, :unforeseen]

test "a contract is mentioned for 90 days on either side" {
  contract = sample_contract(500, 600)
  expect reasons([(409, 1900), (410, 1950)]) == [:contract_coming(contract), :unforeseen]
  expect reasons([(408, 1900), (409, 1950)]) == [:unforeseen]
  expect reasons([(690, 1900), (691, 1950)]) == [:contract_ended(contract), :unforeseen]
  expect reasons([(691, 1900), (692, 1950)]) == [:unforeseen]
}

test "a change of limits is mentioned only if it moved the run's own limit" {
  expect reasons([(199, 2500), (200, 400)]) == [:limit_changed(200), :unforeseen]
  expect reasons([(199, 20_000), (200, 21_000)]) == [:unforeseen]
}

test "urgency, departments and sites are read from the orders" {
  var group = sample_group([(0, 900), (1, 950), (2, 980)])
  group.orders[0] = Order { ..group.orders[0], is_urgent: true, site: "Museum" }
  group.orders[1] = Order { ..group.orders[1], department: "Parks", site: "Friedhof" }
  run = find_run(group, sample_town.limits) else panic("these orders are a run")
  expect explain(run, sample_town) == [:emergency(1), :separate_departments(2), :separate_sites(3)]
}

test "a blank site isn't a separate one" {
  var group = sample_group([(0, 900), (1, 950), (2, 980)])
  group.orders[0].site = ""
  with_one_site = find_run(group, sample_town.limits) else panic("these orders are a run")
  expect explain(with_one_site, sample_town) == [:unforeseen]

  group.orders[1].site = "Museum"
  with_two_sites = find_run(group, sample_town.limits) else panic("these orders are a run")
  expect explain(with_two_sites, sample_town) == [:separate_sites(2), :unforeseen]
}
