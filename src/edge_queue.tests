test "short edges come first, a parked edge comes back once, and a postponed one waits" {
  vertices = [0, 10, 11, 15].map(x => Point { x, y: 0, z: 0 })
  var queue = EdgeQueue(vertices)
  for vertex in 0..3 { queue.push(Edge.between(vertex + 1, vertex)) }
  expect queue.pop()?.edge() == Edge { low: 1, high: 2 }

  queue.park(Edge { low: 1, high: 2 })
  queue.wake(3)
  expect queue.pop()?.edge() == Edge { low: 2, high: 3 }

  queue.wake(2)
  queue.wake(1)
  expect queue.pop()?.edge() == Edge { low: 1, high: 2 }

  queue.postpone(Edge { low: 1, high: 2 }, 12.0)
  expect queue.pop() == :turn(Edge { low: 0, high: 1 }, 10.0)
  expect queue.pop() == :turn(Edge { low: 1, high: 2 }, 12.0)
  expect queue.pop() is none
}

test "offers come first, shortest first and once each, and their edges keep their own turns" {
  vertices = [0, 1, 20, 30].map(x => Point { x, y: 0, z: 0 })
  edges = [0, 1, 2].map(vertex => Edge.between(vertex, vertex + 1))
  var queue = EdgeQueue(vertices), chances = List<Chance>()
  for edge in edges { queue.push(edge) }
  for at in [1, 2, 1] { queue.offer(edges[at]) }
  while queue.pop() is some(chance) { chances.push(chance) }
  expect chances == [
    :offer(edges[2]),
    :offer(edges[1]),
    :turn(edges[0], 1.0),
    :turn(edges[2], 10.0),
    :turn(edges[1], 19.0),
  ]
}

test "when the line runs out, a parked edge is retried only if there's been a collapse" {
  vertices = [0, 10].map(x => Point { x, y: 0, z: 0 })
  edge = Edge { low: 0, high: 1 }
  var queue = EdgeQueue(vertices)
  queue.park(edge)
  for collapses in 0..3 {
    expect queue.pop_or_retry(collapses) is none
    expect queue.pop_or_retry(collapses + 1)?.edge() == edge
    queue.park(edge)
  }
}
