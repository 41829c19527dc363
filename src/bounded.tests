import math
import random

// Eight measurements of four unknowns. The smaller `unlikeness` is, the harder they are to tell
// apart.
type Problem { slopes: List<List<F64>>, readings: List<F64> }

fn Problem.new(edit rng: random.Rng, unlikeness: F64) -> Problem {
  Problem {
    slopes: List.filled_by(8, _ => List.filled_by(4, _ => 1.0 + unlikeness * rng.normal())),
    readings: List.filled_by(8, _ => rng.normal()),
  }
}

fn Problem.solved(self, limits: [Range], damping: F64) -> Solution {
  var cells = Symmetric.zero(4), pull = [0.0; 4]
  for at, slopes in @slopes {
    cells.add_products(slopes)
    for row, slope in slopes { pull[row] += slope * @readings[at] }
  }

  solve(cells, pull, limits, cell => cell + damping) else panic("it has a solution")
}

fn Problem.cost(self, amounts: [F64], damping: F64) -> F64 {
  var total = damping * math.dot(amounts, amounts)
  for at, slopes in @slopes { total += (@readings[at] - math.dot(slopes, amounts)).powi(2) }
  total
}

// The cost is convex, so amounts that no nudge improves are the best of all.
test "a solution keeps to the limits, gains what it says, and no nudge within them beats it" {
  var rng = random.new(1), at_limit = 0, inside = 0
  (unlikeness, damping) = (each(3.0, 0.3), each(0.0, 0.5))
  for _ in 0..500 {
    problem = Problem.new(edit rng, unlikeness)
    var limits: List<Range> = [unlimited]
    for _ in 1..4 {
      start = [0.0, 1.0, rng.float()][rng.below(3)]
      limits.push(Range { low: -start, high: 1.0 - start })
    }

    found = problem.solved(limits, damping)
    cost = problem.cost(found.amounts, damping)
    expect (problem.cost([0.0; 4], damping) - cost).is_near(found.gain, 1e-9)
    for row, limit in limits {
      amount = found.amounts[row]
      expect limit.has(amount)
      if amount == limit.low or amount == limit.high {
        at_limit += 1
      } else if row > 0 {
        inside += 1
      }

      for nudge in [-1e-5, 1e-5] {
        var nudged = copy found.amounts
        nudged[row] += nudge
        expect not limit.has(nudged[row]) or problem.cost(nudged, damping) > cost
      }
    }
  }

  expect at_limit > 100 and inside > 100
}

test "equations that can't be factored have no solution" {
  expect solve(Symmetric.zero(1), [1.0], [unlimited], cell => cell) is none
}
