// Solves least-squares equations whose unknowns have limits, by the active-set method.
//
// Cutting an unknown off at its limit isn't enough, since the others were chosen to go with its
// uncut amount. So it's pinned at the limit, and they're solved for again.
import ./matrix { Symmetric }
import ./spectrum { Range }

pub const unlimited = Range { low: -F64.infinity(), high: F64.infinity() }

// `gain` is how much these amounts lower the sum of squares.
pub data Solution { amounts: List<F64>, gain: F64 }

// The amounts within the limits that gain the most. With no limits, they'd solve
// cells * amounts = pull. `diagonal`, and a result of none, are as for `Symmetric.factor`.
pub fn solve(
  cells: Symmetric,
  pull: [F64],
  limits: [Range],
  diagonal: fn(F64) -> F64,
) -> Solution? {
  require limits.all(limit => limit.has(0.0))

  var amounts = List.filled(pull.size, 0.0), is_pinned = List.filled(pull.size, false)
  var earlier_gain = -F64.infinity()
  loop {
    target = try solve_unpinned(cells, pull, amounts, is_pinned, diagonal)
    if first_stop(amounts, target.amounts, limits) is some(stop) {
      for row, amount in target.amounts { amounts[row] += stop.share * (amount - amounts[row]) }
      (amounts[stop.row], is_pinned[stop.row]) = (stop.limit, true)
      continue
    }

    // Each release has to gain something, or rounding could keep this going in circles.
    if not (target.gain > earlier_gain) { return target }
    (amounts, earlier_gain) = (copy target.amounts, target.gain)

    // Release the pinned unknown that's pulled hardest away from its limit.
    var released: Size? = none, hardest = 0.0
    for row, limit in limits {
      if not is_pinned[row] { continue }
      left = pull_left(cells, pull, amounts, row) - diagonal(cells.at(row, row)) * amounts[row]
      inward = if amounts[row] == limit.low { left } else { -left }
      if inward > hardest { (released, hardest) = (row, inward) }
    }

    is_pinned[released else return target] = false
  }
}

// The best amounts, whatever the limits, if those that are pinned stay as they are.
fn solve_unpinned(
  cells: Symmetric,
  pull: [F64],
  amounts: [F64],
  is_pinned: [Bool],
  diagonal: fn(F64) -> F64,
) -> Solution? {
  var next = List.filled(pull.size, 0.0), loose = List<Size>(), gain = 0.0
  for row, amount in amounts {
    if is_pinned[row] {
      gain += amount
        * (2.0 * pull_left(cells, pull, next, row) - diagonal(cells.at(row, row)) * amount)
      next[row] = amount
    } else {
      loose.push(row)
    }
  }

  factored = try cells.only(loose).factor(diagonal)
  left = loose.map(row => pull_left(cells, pull, next, row))
  for at, amount in factored.solve(left) { next[loose[at]] = amount }
  Solution { amounts: next, gain: gain + factored.inverse_form(left) }
}

// The pull on one unknown once the others have these amounts.
fn pull_left(cells: Symmetric, pull: [F64], amounts: [F64], row: Size) -> F64 {
  var left = pull[row]
  for column, amount in amounts {
    if column != row and amount != 0.0 { left -= cells.at(row, column) * amount }
  }

  left
}

// `share` is how much of the way can be gone before the unknown in this row is at its limit.
type Stop { row: Size, limit: F64, share: F64 }

fn first_stop(from: [F64], to: [F64], limits: [Range]) -> Stop? {
  var stops = List<Stop>()
  for row, range in limits {
    if to[row] < range.low or to[row] > range.high {
      limit = to[row].clamp(range.low, range.high)
      stops.push(Stop { row, limit, share: (limit - from[row]) / (to[row] - from[row]) })
    }
  }

  stops.min_by(stop => stop.share)
}
