// The rules against the slow model, on the invented towns and on small, awkward ones.
import ../invent/invent { invent_town, town_names }
import ./model { ModelRun, model_explanations, model_groups, model_points, model_runs }
import ../rules/contracts { Contract }
import ../rules/explanations { explain }
import ../rules/groups { Gap, group_orders }
import ../rules/limits { Change, Ladder, Limits }
import ../rules/order { Euros, Order }
import ../rules/priority { Signal, score }
import ../rules/runs { find_runs }
import ../rules/samples { sample, sample_contract, sample_town }
import ../rules/town { Town }
import ../views/advice { advise }

fn expect_agreement(town: Town, gap: Gap) {
  groups = group_orders(town.orders, town.contracts, gap)
    .sorted_by(group => (group.first().day, group.first().id))
  expect groups.map(group => group.orders) == model_groups(town, gap)

  found = find_runs(groups, town.limits).map(run => ModelRun {
    group: run.group.orders,
    level: Int(run.level),
    counted: run.parts,
    total: run.total().units,
    days: run.days(),
    tipping: run.tipping_order(),
    limit: run.limit(town.limits).units,
  })

  expect found == model_runs(town, gap)
}

test "the runs in every town are those that a slow model finds, at every gap" {
  town = invent_town(each(0..town_names.size))
  for gap in 0..=60 { expect_agreement(town, gap) }
}

test "every run's points and explanations are the model's, in every town at every gap" {
  set_time_limit(120s)
  town = invent_town(each(0..town_names.size))
  for gap in 0..=60 {
    runs = find_runs(group_orders(town.orders, town.contracts, gap), town.limits)
      .sorted_by(run => (run.group.first().day, run.id()))
    for at, expected in model_runs(town, gap) {
      points = model_points(town, expected)
      expect Signal.all.map(signal => signal.points(runs[at], town.limits)) == points
      expect score(runs[at], town.limits) == points.sum() and 0 < points.sum() <= 100
      expect explain(runs[at], town).map(it => advise(it).title).sorted()
        == model_explanations(town, expected)
    }
  }
}

// With so few days and cents, orders often share a day, total exactly a limit, or fall on the day
// that a limit or a contract changes.
type FewDays = Int where 0 <= it <= 9
type FewCents = Int where 1 <= it <= 9
type Kind = usual | other_supplier | other_purpose

data Placed { day: FewDays, cents: FewCents, kind: Kind }

// Each limit is this many cents above the one below it.
data Rungs { head: FewCents, treasurer: FewCents, council: FewCents }

fn ladder_of(rungs: Rungs) -> Ladder {
  Ladder {
    head: Euros.units(rungs.head),
    treasurer: Euros.units(rungs.head + rungs.treasurer),
    council: Euros.units(rungs.head + rungs.treasurer + rungs.council),
  }
}

fn order_of(id: Int, placed: Placed) -> Order {
  order = sample(id, placed.day, Euros.units(placed.cents))
  match placed.kind {
    :usual => order
    :other_supplier => Order { ..order, supplier: "Roth" }
    :other_purpose => Order { ..order, purpose: "Painting" }
  }
}

test "the runs in a small town with unsorted orders are those that the model finds" (
  placed: List<Placed>,
  first: Rungs,
  changes: Map<FewDays, Rungs>,
  contract: (FewDays, FewDays)?,
  gap: FewDays,
) {
  town = Town {
    ..sample_town,
    limits: Limits {
      first: ladder_of(first),
      changes: changes
        .map((from, rungs) => Change { from, ladder: ladder_of(rungs) })
        .sorted_by(change => change.from),
    },
    contracts: if contract is some((from, to)) { [sample_contract(from, to)] } else { [] },
    orders: List.filled_by(placed.size, at => order_of(placed.size - at, placed[at])),
  }

  expect_agreement(town, gap)
}
