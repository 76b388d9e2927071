import random

fn symmetric(count: Size, cost_of: fn(Size, Size) -> Int) -> List<i128> {
  var costs = List.filled(count * count, i128(0))
  for one in 0..count {
    for other in 0..one {
      cost = cost_of(one, other)
      costs[one * count + other] = cost
      costs[other * count + one] = cost
    }
  }

  costs
}

// Also checks that the answer is a set of pairs.
fn cost_of_answer(count: Size, costs: [i128]) -> i128 {
  partners = cheapest(count, costs)
  expect partners.size == count
  var total = i128(0)
  for vertex, partner in partners {
    expect partner != vertex and partners[partner] == vertex
    if vertex < partner { total += costs[vertex * count + partner] }
  }

  total
}

// Works out the least cost of every subset of the vertices.
fn least_cost(count: Size, costs: [i128]) -> i128? {
  var least: List<i128?> = List.filled(1 << count, none)
  least[0] = 0
  for paired in 0..least.size - 1 {
    so_far = least[paired] else continue
    var one = 0
    while (paired >> one) % 2 == 1 { one += 1 }
    for other in one + 1..count {
      if (paired >> other) % 2 == 1 { continue }
      total = so_far + costs[one * count + other]
      next = paired + (1 << one) + (1 << other)
      least[next] = min(least[next] else total, total)
    }
  }

  least[least.size - 1]
}

test "it finds the least cost, with many ties or with few" {
  count = 2 * each(0..8)
  range = each(2, 5, 30, 1_000_000)
  var rng = random.new(count + range)
  for _ in 0..150 {
    costs = symmetric(count, (_, _) => rng.below(range))
    expect cost_of_answer(count, costs) == least_cost(count, costs)
  }
}

// Clusters of points make odd cycles, and so blossoms within blossoms.
test "it finds the least cost between points on a map" {
  var rng = random.new(1)
  for _ in 0..1_000 {
    points = List.filled_by(14, _ => (rng.below(4).pow(3) + rng.below(6), rng.below(40)))
    costs = symmetric(14, (a, b) => {
      (points[a].0 - points[b].0).abs() + (points[a].1 - points[b].1).abs()
    })

    expect cost_of_answer(14, costs) == least_cost(14, costs)
  }
}

test "at the largest size, the least cost doesn't depend on the order of the vertices" {
  count = 256
  range = each(40, 1_000_000)
  var rng = random.new(range), order = List.filled_by(count, vertex => vertex)
  costs = symmetric(count, (_, _) => rng.below(range))
  rng.shuffle(edit order)
  shuffled = symmetric(count, (a, b) => Int(costs[order[a] * count + order[b]]))
  expect cost_of_answer(count, costs) == cost_of_answer(count, shuffled)
}
