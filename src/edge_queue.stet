// The edges that are waiting to be collapsed. The top of simplify.stet says how they come and go.
import splitmix
import ./geometry { distance }
import ./mesh { Mesh }
import ./model { Point, VertexId }

pub data Edge { low: VertexId, high: VertexId }

pub fn Edge.between(one: VertexId, other: VertexId) -> Edge {
  Edge { low: min(one, other), high: max(one, other) }
}

// Edges whose turns are equal come in a scrambled but fixed order. By id, a regular grid would lose
// all of its detail on one side before any on the other.
fn Edge.scrambled(self) -> u64 { splitmix.mix(splitmix.mix(u64(@low)) ^ u64(@high)) }

// An edge that has come to the front of one of the two lines.
pub type Chance = offer(Edge) | turn(Edge, F64)

pub fn Chance.edge(self) -> Edge {
  match self {
    :offer(edge) | :turn(edge, _) => edge
  }
}

// A place in either line. An edge's turn is its length, unless it has been postponed.
data Entry { edge: Edge, turn: F64 }

fn comes_first(one: Entry, other: Entry) -> Bool {
  if one.turn == other.turn { return one.edge.scrambled() < other.edge.scrambled() }
  one.turn < other.turn
}

pub type EdgeQueue {
  pub readonly vertices: [Point],
  turns: Heap<Entry> = Heap(),
  offers: Heap<Entry> = Heap(),
  offered: Set<Edge> = Set(),
  parked: Set<Edge> = Set(),
  parked_at: Map<VertexId, Set<Edge>> = Map(),  // may still have edges woken from their other end
  collapses_at_last_retry: Size = 0,
}
  claim every edge in @parked { edge.low < @vertices.size and edge.high < @vertices.size }

pub fn EdgeQueue.new(vertices: [Point]) -> EdgeQueue { EdgeQueue { vertices } }

pub fn EdgeQueue.push(edit self, edge: Edge) {
  @turns.push(
    Entry { edge, turn: distance(@vertices[edge.low], @vertices[edge.high]) },
    comes_first,
  )
}

pub fn EdgeQueue.offer(edit self, edge: Edge) {
  proved require edge.low < @vertices.size and edge.high < @vertices.size
  claim never panics
  claim @vertices == old @vertices

  if not @offered.add(edge) { return }
  turn = distance(@vertices[edge.low], @vertices[edge.high])
  @offers.push(Entry { edge, turn }, comes_first)
}

pub fn EdgeQueue.pop(edit self) -> Chance? {
  if @offers.pop(comes_first) is some(offer) {
    @offered.swap_remove(offer.edge)
    return :offer(offer.edge)
  }

  entry = try @turns.pop(comes_first)
  :turn(entry.edge, entry.turn)
}

// Drops the edges that collapses have removed, once they far outnumber the mesh's triangles. That's
// much quicker than letting each have its turn.
pub fn EdgeQueue.sweep(edit self, mesh: Mesh) {
  if @turns.size / 4 <= mesh.triangles.size { return }
  @turns.retain(
    entry => mesh.vertices.has(entry.edge.low) and mesh.vertices.has(entry.edge.high),
    comes_first,
  )
}

// A collapse that adds to a solid's volume can free an edge that's parked far away. So when the
// line runs out, every parked edge gets another turn, if the count of `collapses` has changed since
// the last time.
pub fn EdgeQueue.pop_or_retry(edit self, collapses: Size) -> Chance? {
  claim never panics
  claim @vertices == old @vertices

  if @offers.is_empty() and @turns.is_empty() and collapses != @collapses_at_last_retry {
    @collapses_at_last_retry = collapses
    for vertex in @parked_at.keys() { @wake(vertex) }
  }

  @pop()
}

// Puts an edge back, behind all that are shorter than `turn`.
pub fn EdgeQueue.postpone(edit self, edge: Edge, turn: F64) {
  @turns.push(Entry { edge, turn }, comes_first)
}

// Sets aside an edge that can't be collapsed as the mesh is now.
pub fn EdgeQueue.park(edit self, edge: Edge) {
  proved require edge.low < @vertices.size and edge.high < @vertices.size

  @parked.add(edge)
  for vertex in [edge.low, edge.high] { @parked_at.get_or_insert(vertex, Set()).add(edge) }
}

// Puts the edges that are parked at a vertex back in line.
pub fn EdgeQueue.wake(edit self, vertex: VertexId) {
  claim never panics
  claim @vertices == old @vertices

  edges = @parked_at.swap_remove(vertex) else return
  for edge in edges {
    if @parked.swap_remove(edge) { @push(edge) }
  }
}
