// The chain of merged links that leads from one paper to another.
import ./history { History }

// The merge at `step` links the paper before this one in the chain to `paper`.
pub data Hop { paper: Size, step: Size }

// The merges' links form a forest, so two papers that end up together have exactly one chain.
// Returns its hops after `from`, of which there are none if the papers stay apart.
pub fn between(history: History, from: Size, to: Size) -> List<Hop> {
  var neighbors = List.filled(history.links.paper_count, List<Hop>())
  for at, merge in history.merges {
    neighbors[merge.link.a].push(Hop { paper: merge.link.b, step: at + 1 })
    neighbors[merge.link.b].push(Hop { paper: merge.link.a, step: at + 1 })
  }

  // Search outward from the far end, so that each paper learns its next hop toward that.
  var next_hop = Map<Size, Hop>(), waiting: List<Size> = [to]
  while waiting.pop() is some(paper) {
    for hop in neighbors[paper] {
      if hop.paper == to or next_hop.has(hop.paper) { continue }
      next_hop[hop.paper] = Hop { paper, step: hop.step }
      waiting.push(hop.paper)
    }
  }

  var hops = List<Hop>()
  while next_hop.get(hops.last()?.paper else from) is some(hop) { hops.push(hop) }
  hops
}
