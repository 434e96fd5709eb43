// Puts jobs or stages in an order that has each after those that come first.
import graph

// This is the most nodes that a graph can have.
pub const max_stages = 1 << 30

// Each is listed once, after those that come first. There's no such order if some wait in a circle.
pub spec fn is_dependency_order(order: [Size], afters: [List<Size>]) -> Bool {
  order.size == afters.size
    and (every id, _ in afters { order.has(id) })
    and every at, id in order {
      id < afters.size and every first in afters[id] { order[..at].has(first) }
    }
}

// For each job or stage, `afters` has the positions of those that come first.
pub fn dependency_order(afters: [List<Size>]) -> List<Size> {
  claim if succeeds {
    is_dependency_order(result, afters) and afters.size <= max_stages
  }

  var edges = List<(Int, Int)>()
  for id, firsts in afters {
    invariant every done in 0..id {
      every first in afters[done] { edges.has((done, first)) }
    }

    edges.append(firsts.map(first => (id, Int(first))))
  }

  // Unlike `Graph.of`, this is proved to keep every edge.
  links =
    graph.Graph.from_edges(afters.size, edges) else panic("stages and their links fit a graph")
  links.reverse_toposort().map(at => Size(at))
}
