// Finds the cheapest way to split vertices into pairs, by Edmonds's weighted blossom algorithm.
// std's graph module only has matchings that ignore costs, or that are between two sides.
//
// Each vertex has a price, and an edge's slack is its cost less the prices of its ends. No slack is
// ever negative, and only edges with none are matched, so the finished matching is the cheapest.
// The search grows a tree of such edges from an unmatched vertex, changing prices whenever it's
// stuck, until it reaches another. An odd cycle in the tree is shrunk to one node, a blossom.
import ./pairs { is_pairing, Pairs }

data Edge { from: Size, to: Size }

fn Edge.flipped(self) -> Edge { Edge { from: @to, to: @from } }

fn backward(path: [Edge]) -> List<Edge> { path.reversed().map(edge => edge.flipped()) }

// The root is outer. An outer node's children are inner, and an inner node's child is its mate.
type Label = outside | outer | inner

// A vertex or a blossom. The first nodes are the vertices.
data Node {
  base: Size,  // The one vertex that isn't matched within this node.
  vertices: List<Size>,
  parts: List<Size> = [],  // A blossom's nodes, around its cycle from the one with the base.
  links: List<Edge> = [],  // Link i leads from part i to the next. The odd ones are matched.
  price: i128 = 0,         // How much of its vertices' prices is due to this blossom.
  label: Label = :outside,
  up: Edge? = none,  // Leads to its parent in the tree.
}

type Step = follow(Edge) | shrink(Edge) | expand(blossom: Size)

type Search {
  count: Size,
  costs: [i128],
  nodes: List<Node>,
  top: List<Size>,  // The outermost node that each vertex is in.
  prices: List<i128>,
  pairs: Pairs,  // The unmatched vertices are paired anyhow, until the search reaches them.
  is_matched: List<Bool>,
  // For each vertex, the outer one in another node with the least slack.
  nearest: List<Size?> = [],
}

// Returns each vertex's partner. `costs` is a symmetric matrix, a row at a time.
pub fn cheapest(count: Size, costs: [i128]) -> List<Size> {
  require count % 2 == 0 and costs.size == count * count
  require every cost in costs { cost >= 0 }
  claim result.size == count and is_pairing(result)

  finished_search(count, costs).pairs.partners
}

fn finished_search(count: Size, costs: [i128]) -> Search {
  require count % 2 == 0
  claim result.pairs.partners.size == count

  var search = Search {
    count,
    costs,
    nodes: List.filled_by(count, vertex => Node { base: vertex, vertices: [vertex] }),
    top: List.filled_by(count, vertex => vertex),
    prices: List.filled(count, i128(0)),
    pairs: Pairs.in_order(count),
    is_matched: List.filled(count, false),
  }

  for root in 0..count {
    if not search.is_matched[root] { search.match_root(root) }
  }

  search
}

fn Search.match_root(edit self, root: Size) {
  for node in @top { @nodes[node].label = :outside }
  @nearest = List.filled(@count, none)
  @attach(root, :outer, none)

  loop {
    (step, change) = @next_step()
    @change_prices(change)
    match step {
      :follow(edge) => {
        reached = @top[edge.to]
        base = @nodes[reached].base
        if not @is_matched[base] { return @augment(edge) }
        mate = @pairs.partners[base]
        @attach(reached, :inner, edge.flipped())
        @attach(@top[mate], :outer, Edge { from: mate, to: base })
      }
      :shrink(edge) => @shrink(edge)
      :expand(blossom) => @expand(blossom)
    }
  }
}

// ## Prices

// Costs are doubled, so that the slack between two outer vertices is even.
fn Search.slack(self, from: Size, to: Size) -> i128 {
  2 * @costs[from * @count + to] - @prices[from] - @prices[to]
}

// Returns the step that needs the smallest change of prices, and that change.
fn Search.next_step(self) -> (Step, i128) {
  var best: (Step, i128)? = none
  for to, node in @top {
    candidate: (Step, i128) = match (@nodes[node].label, @nearest[to]) {
      (:outside, some(from)) => (:follow(Edge { from, to }), @slack(from, to))
      (:outer, some(from)) => (:shrink(Edge { from, to }), @slack(from, to) / 2)
      (:inner, _) if node >= @count => (:expand(node), @nodes[node].price)
      else => continue
    }

    // Reaching an unmatched vertex ends the search, so that wins a tie.
    if candidate.1 == 0 and candidate.0 is :follow(_) and not @is_matched[to] { return candidate }
    if best is not some((_, least)) or candidate.1 < least { best = candidate }
  }

  best else panic("an even count leaves an unmatched vertex outside the tree")
}

fn Search.change_prices(edit self, amount: i128) {
  for vertex in 0..@count {
    edit node = @nodes[@top[vertex]]
    change = match node.label {
      :outside => continue
      :outer => amount
      :inner => -amount
    }

    @prices[vertex] += change
    if vertex == node.base { node.price += change }
  }
}

// Every outer price changes by the same amount, so a vertex's nearest stays its nearest.
fn Search.offer(edit self, outer: Size, to: Size) {
  if @top[outer] == @top[to] { return }
  if @nearest[to] is some(known) and @slack(to, known) <= @slack(to, outer) { return }
  @nearest[to] = outer
}

// ## The tree

fn Search.attach(edit self, node: Size, label: Label, up: Edge?) {
  @nodes[node].label = label
  @nodes[node].up = up
  if label is :outer { @offer_to_all(node) }
}

fn Search.offer_to_all(edit self, node: Size) {
  for outer in copy @nodes[node].vertices {
    for to in 0..@count { @offer(outer, to) }
  }
}

fn Search.path_to_root(self, vertex: Size) -> List<Edge> {
  var path = List<Edge>(), node = @top[vertex]
  while @nodes[node].up is some(edge) {
    path.push(edge)
    node = @top[edge.to]
  }

  path
}

// `edge` leads from the tree to an unmatched vertex. Swapping the matched and unmatched edges on
// the path from there to the root matches both.
fn Search.augment(edit self, edge: Edge) {
  path = [edge.flipped()] + @path_to_root(edge.from)
  for at in 0..path.size by 2 { @join(path[at], @top[path[at].from], @top[path[at].to]) }
}

// allow(may-not-terminate): move_base only calls it on a blossom's parts, which are smaller.
fn Search.join(edit self, edge: Edge, from_node: Size, to_node: Size) {
  @move_base(from_node, edge.from)
  @move_base(to_node, edge.to)
  @pairs.join(edge.from, edge.to)
  @is_matched[edge.from] = true
  @is_matched[edge.to] = true
}

// ## Blossoms

fn Search.part_with(self, parts: [Size], vertex: Size) -> Size {
  parts.find_where(part => @nodes[part].vertices.has(vertex)) else panic("it's in this blossom")
}

// Matches all of a node's vertices with each other, apart from `base`.
fn Search.move_base(edit self, node: Size, base: Size) {
  if @nodes[node].base == base { return }
  old_node = @nodes[node]
  at = @part_with(old_node.parts, base)
  parts = old_node.parts[at..] + old_node.parts[..at]
  links = old_node.links[at..] + old_node.links[..at]

  @move_base(parts[0], base)
  for i in 1..links.size by 2 { @join(links[i], parts[i], parts[i + 1]) }
  @nodes[node] = Node { ..old_node, base, parts, links }
}

// `edge` joins two outer nodes, and so closes an odd cycle through their nearest common ancestor.
fn Search.shrink(edit self, edge: Edge) {
  var left = @path_to_root(edge.from), right = @path_to_root(edge.to)
  while not left.is_empty() and left.last() == right.last() {
    left.truncate(left.size - 1)
    right.truncate(right.size - 1)
  }

  links = backward(left) + [edge] + right
  parts = links.map(link => @top[link.from])
  vertices = parts.flat_map(part => @nodes[part].vertices)
  Node { base, up, .. } = @nodes[parts[0]]
  for vertex in vertices { @top[vertex] = @nodes.size }
  @nodes.push(Node { base, vertices, parts, links, label: :outer, up })

  for vertex in vertices {
    if @nearest[vertex] is some(known) and @top[known] == @top[vertex] { @find_nearest(vertex) }
  }

  for part in parts {
    if @nodes[part].label is :inner { @offer_to_all(part) }
  }
}

fn Search.find_nearest(edit self, vertex: Size) {
  @nearest[vertex] = none
  for other in 0..@count {
    if @nodes[@top[other]].label is :outer { @offer(other, vertex) }
  }
}

// Takes apart an inner blossom whose price has fallen to 0. The tree enters it at one part and
// leaves by the base, and keeps the way between those that has an even number of links.
fn Search.expand(edit self, blossom: Size) {
  var parts = copy @nodes[blossom].parts, links = @nodes[blossom].links
  up = @nodes[blossom].up else panic("an inner node has a parent")
  for part in parts {
    @nodes[part].label = :outside
    for vertex in @nodes[part].vertices { @top[vertex] = part }
  }

  var entry = @part_with(parts, up.from)
  if entry % 2 == 1 {
    parts[1..].reverse()
    links = backward(links)
    entry = parts.size - entry
  }

  for i in 0..entry {
    @attach(parts[i], if i % 2 == 0 { :inner } else { :outer }, links[i])
  }

  @attach(parts[entry], :inner, up)
}
