// Which runs to look at first. The weights are a judgment, and the score isn't a probability.
import ./bunching { band_of, is_just_under }
import ./limits { Level, Limits }
import ./runs { Run }

pub table Signal | most_points: Int {
  near_limit     | 40
  high_limit     | 30
  quick          | 15
  one_buyer      | 15
}

pub fn count_just_under(run: Run, limits: Limits) -> Size {
  run.parts.count(order => Level.all.any(level => is_just_under(band_of(order, level, limits))))
}

pub fn most_by_one_buyer(run: Run) -> Size {
  var counts = Map<Text, Size>()
  for order in run.parts { counts.get_or_insert(order.buyer, 0) += 1 }
  counts.values().max() else panic("a run has orders")
}

pub fn Signal.points(self, run: Run, limits: Limits) -> Int {
  intervals = Int(run.parts.size) - 1
  match self {
    :near_limit => @most_points * count_just_under(run, limits) / run.parts.size
    :high_limit => @most_points * (Int(run.level) + 1) / Level.all.size
    :quick => max(@most_points - (run.days() - 1) / intervals, 0)
    :one_buyer => @most_points * (most_by_one_buyer(run) - 1) / intervals
  }
}

pub fn score(run: Run, limits: Limits) -> Int {
  Signal.all.sum(signal => signal.points(run, limits))
}

// Of two runs with the same score, the larger comes first.
pub fn rank(runs: [Run], limits: Limits) -> List<Run> {
  claim is_permutation(result, runs)
  claim every at in 1..result.size { score(result[at - 1], limits) >= score(result[at], limits) }

  runs.sorted_by(run => (-score(run, limits), -run.total().units))
}
