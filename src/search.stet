// Finds the cheapest path through a row of choices, by dynamic programming (Viterbi's algorithm).

pub type Cost = u32

// One position in the row. `layer[from][to]` is the cost of choice `to` here, after choice `from`
// at the position before. The first position follows a choice 0.
pub type Layer = List<List<Cost>>

pub spec fn width(layer: Layer) -> Int {
  if layer.size == 0 { 0 } else { layer[0].size }
}

// Every position has a choice, and every step between neighboring positions has a cost.
pub spec fn is_lattice(layers: [Layer]) -> Bool {
  every at in 0..layers.size {
    layers[at].size == (if at == 0 { 1 } else { width(layers[at - 1]) })
      and width(layers[at]) > 0
      and every row in layers[at] { row.size == width(layers[at]) }
  }
}

pub spec fn is_path(layers: [Layer], path: [Size]) -> Bool {
  path.size == layers.size and every at in 0..path.size { path[at] < width(layers[at]) }
}

spec fn choice_before(path: [Size], at: Int) -> Int {
  if 0 < at <= path.size { path[at - 1] } else { 0 }
}

spec fn step(layer: Layer, from: Int, to: Int) -> Int {
  if 0 <= from < layer.size and 0 <= to < layer[from].size { layer[from][to] } else { 0 }
}

// What a path costs from position `at` to its end.
pub spec fn cost_from(layers: [Layer], path: [Size], at: Int) -> Int {
  decreases layers.size - at

  if not (0 <= at < layers.size and at < path.size) { return 0 }
  step(layers[at], choice_before(path, at), path[at]) + cost_from(layers, path, at + 1)
}

// The best way on from one choice: the next choice, and the cost from there to the end.
data Onward { next: Size, cost: Int }

spec fn is_best(onward: Onward, row: [Cost], ahead: [Onward]) -> Bool {
  ahead.size == row.size
    and onward.next < row.size
    and onward.cost == row[onward.next] + ahead[onward.next].cost
    and every to in 0..row.size { onward.cost <= row[to] + ahead[to].cost }
}

spec fn is_best_layer(here: [Onward], layer: Layer, ahead: [Onward]) -> Bool {
  here.size == layer.size
    and every from in 0..layer.size { is_best(here[from], layer[from], ahead) }
}

spec fn is_plan(plan: [List<Onward>], layers: [Layer]) -> Bool {
  plan.size == layers.size + 1
    and every last in plan[layers.size] { last.cost == 0 }
    and every at in 0..layers.size { is_best_layer(plan[at], layers[at], plan[at + 1]) }
}

// Returns a choice for each position. In a tie, it takes the earlier choice.
pub fn cheapest_path(layers: [Layer]) -> List<Size> {
  proved require is_lattice(layers)
  claim is_path(layers, result)
  claim every other: List<Size> {
    if is_path(layers, other) { cost_from(layers, result, 0) <= cost_from(layers, other, 0) }
  }

  plan = plan_backward(layers)
  var path = List<Size>()
  for at in 0..layers.size {
    invariant path.size == at
    invariant follows(plan, path)

    from = path.last() else 0
    path.push(plan[at][from].next)
  }

  proof plan_bounds_cost(plan, layers, path, 0)
  prove every other: List<Size> {
    if is_path(layers, other) { planned(plan, 0, 0).cost <= cost_from(layers, other, 0) }
  } by {
    plan_bounds_cost(plan, layers, other, 0)
  }

  path
}

// `plan[at][from]` is the best way on from choice `from` at the position before `at`.
fn plan_backward(layers: [Layer]) -> List<List<Onward>> {
  proved require is_lattice(layers)
  claim is_plan(result, layers)

  last_width = if layers.last() is some(last) { last[0].size } else { 1 }
  var plan = List.filled(layers.size + 1, List<Onward>())
  plan[layers.size] = List.filled(last_width, Onward { next: 0, cost: 0 })
  for at in reverse 0..layers.size {
    invariant at == 0 or plan[at].size == width(layers[at - 1])

    // The plan is right from here to the end, so each layer can be worked out from the next.
    invariant every done in at..layers.size {
      is_best_layer(plan[done], layers[done], plan[done + 1])
    }

    plan[at] = best_layer(layers[at], plan[at + 1])
  }

  plan
}

fn best_layer(layer: Layer, ahead: [Onward]) -> List<Onward> {
  proved require ahead.size > 0 and every row in layer { row.size == ahead.size }
  claim is_best_layer(result, layer, ahead)

  layer.map(row => best_onward(row, ahead))
}

fn best_onward(row: [Cost], ahead: [Onward]) -> Onward {
  claim if row.size == ahead.size { is_best(result, row, ahead) }

  var best = Onward { next: 0, cost: row[0] + ahead[0].cost }
  for to in 1..row.size {
    cost = row[to] + ahead[to].cost
    if cost < best.cost { best = Onward { next: to, cost } }
  }

  best
}

spec fn planned(plan: [List<Onward>], at: Int, from: Int) -> Onward {
  if 0 <= at < plan.size and 0 <= from < plan[at].size {
    plan[at][from]
  } else {
    Onward { next: 0, cost: 0 }
  }
}

spec fn follows(plan: [List<Onward>], path: [Size]) -> Bool {
  every at in 0..path.size { path[at] == planned(plan, at, choice_before(path, at)).next }
}

// No path costs less than the plan says, and one that follows the plan costs just that.
proof fn plan_bounds_cost(plan: [List<Onward>], layers: [Layer], path: [Size], at: Int) {
  require is_lattice(layers), is_plan(plan, layers), is_path(layers, path), 0 <= at <= layers.size
  claim planned(plan, at, choice_before(path, at)).cost <= cost_from(layers, path, at)
  claim if follows(plan, path) {
    planned(plan, at, choice_before(path, at)).cost == cost_from(layers, path, at)
  }

  decreases layers.size - at

  if at < layers.size { plan_bounds_cost(plan, layers, path, at + 1) }
}
