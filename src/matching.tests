import random

fn symmetric(count: Size, cost_of: fn(Size, Size) -> Int) -> List<i128> {
  var costs = List.filled(count * count, i128(0))
  for one in 0..count {
    for other in 0..one {
      cost = cost_of(one, other)
      costs[one * count + other] = cost
      costs[other * count + one] = cost
    }
  }

  costs
}

// Also checks that the answer is a set of pairs.
fn cost_of_answer(count: Size, costs: [i128]) -> i128 {
  partners = cheapest(count, costs)
  expect partners.size == count
  var total = i128(0)
  for vertex, partner in partners {
    expect partner != vertex and partners[partner] == vertex
    if vertex < partner { total += costs[vertex * count + partner] }
  }

  total
}

// Works out the least cost of every subset of the vertices.
fn least_cost(count: Size, costs: [i128]) -> i128? {
  var least: List<i128?> = List.filled(1 << count, none)
  least[0] = 0
  for paired in 0..least.size - 1 {
    so_far = least[paired] else continue
    var one = 0
    while (paired >> one) % 2 == 1 { one += 1 }
    for other in one + 1..count {
      if (paired >> other) % 2 == 1 { continue }
      total = so_far + costs[one * count + other]
      next = paired + (1 << one) + (1 << other)
      least[next] = min(least[next] else total, total)
    }
  }

  least[least.size - 1]
}

test "it finds the least cost, with many ties or with few" {
  count = 2 * each(0..8)
  range = each(2, 5, 30, 1_000_000)
  var rng = random.new(count + range)
  for _ in 0..150 {
    costs = symmetric(count, (_, _) => rng.below(range))
    expect cost_of_answer(count, costs) == least_cost(count, costs)
  }
}

// Clusters of points make odd cycles, and so blossoms within blossoms.
test "it finds the least cost between points on a map" {
  var rng = random.new(1)
  for _ in 0..1_000 {
    points = List.filled_by(14, _ => (rng.below(4).pow(3) + rng.below(6), rng.below(40)))
    costs = symmetric(14, (a, b) => {
      (points[a].0 - points[b].0).abs() + (points[a].1 - points[b].1).abs()
    })

    expect cost_of_answer(14, costs) == least_cost(14, costs)
  }
}

test "at the largest size, the least cost doesn't depend on the order of the vertices" {
  count = 256
  range = each(40, 1_000_000)
  var rng = random.new(range), order = List.filled_by(count, vertex => vertex)
  costs = symmetric(count, (_, _) => rng.below(range))
  rng.shuffle(edit order)
  shuffled = symmetric(count, (a, b) => Int(costs[order[a] * count + order[b]]))
  expect cost_of_answer(count, costs) == cost_of_answer(count, shuffled)
}

// The search's prices are evidence that needs no trust in the search. Every node has an odd number
// of vertices, so any matching has an edge that leaves it, and exactly one if it's a single vertex.
// So if no edge costs less than the prices of the nodes that it leaves, no matching costs less than
// all of the prices together.
fn lower_bound(search: Search) -> i128 {
  var owed = List.filled(search.costs.size, i128(0))
  for node in search.nodes {
    inside = Set.of(node.vertices)
    expect inside.size % 2 == 1 and (inside.size == 1 or node.price >= 0)
    if node.price == 0 { continue }
    outside =
      List.filled_by(search.count, vertex => vertex).filter(vertex => not inside.has(vertex))
    for one in inside {
      for other in outside {
        owed[min(one, other) * search.count + max(one, other)] += node.price
      }
    }
  }

  expect every edge, price in owed { price <= 2 * search.costs[edge] }
  var total = i128(0)
  for node in search.nodes { total += node.price }

  total / 2
}

test "up to the largest size, no set of pairs could cost less" {
  count = each(18, 40, 100, 256)
  shape = each("ties", "spread out", "clusters")
  var rng = random.new(count)
  for _ in 0..(if count > 100 { 1 } else { 1_000 / count }) {
    points = List.filled_by(count, _ => (rng.below(6).pow(3) + rng.below(6), rng.below(40)))
    costs = symmetric(count, (a, b) => match shape {
      "ties" => rng.below(count)
      "spread out" => rng.below(1_000_000)
      else => (points[a].0 - points[b].0).abs() + (points[a].1 - points[b].1).abs()
    })

    expect cost_of_answer(count, costs) == lower_bound(finished_search(count, costs))
  }
}
