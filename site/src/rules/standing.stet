import ./limits { Level }
import ./order { Order }
import ./runs { Run }

// What the rules made of an order, which decides how it's drawn.
pub type Standing = ordinary | contracted | in_run(Level)

pub type Standings { by_id: Map<Int, Standing> }

pub fn find_standings(contracted: [Order], runs: [Run]) -> Standings {
  // No order is colored as part of a run that it isn't counted in, and none that's counted is
  // missed.
  claim every order: Order {
    if result.of(order) is :in_run(level) {
      any run in runs {
        run.level == level and run.parts.any(part => part.id == order.id)
      }
    }
  }

  claim every run in runs {
    every order in run.parts { result.of(order) is :in_run(_) }
  }

  var by_id = Map.of(contracted, order => (order.id, Standing.contracted))
  for run in runs {
    for order in run.parts { by_id[order.id] = :in_run(run.level) }
  }

  Standings { by_id }
}

pub fn Standings.of(self, order: Order) -> Standing { @by_id.get(order.id) else :ordinary }
