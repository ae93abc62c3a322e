// Choosing where the mop goes.
import ./patches { Patch, share_a_side }

// A walk goes from patch to neighboring patch, and steps only onto open ones.
pub spec fn is_walk(walk: [Patch], start: Patch, is_open: [Bool]) -> Bool {
  walk.size > 0 and walk[0] == start and every k in 1..walk.size {
    share_a_side(walk[k - 1], walk[k]) and is_open.get(walk[k]) == true
  }
}

pub spec fn can_reach(goal: Patch, start: Patch, is_open: [Bool]) -> Bool {
  any walk: List<Patch> {
    is_walk(walk, start, is_open) and walk[walk.size - 1] == goal
  }
}

// A walk to the patch that's worth the most, of all those that any walk could reach. If several are
// worth the same, it goes to the nearest.
pub fn to_best(start: Patch, is_open: [Bool], worth: [Int]) -> List<Patch> {
  require is_open.size == patches.count and worth.size == patches.count
  claim is_walk(result, start, is_open)
  claim every walk: List<Patch> {
    if is_walk(walk, start, is_open) {
      worth[walk[walk.size - 1]] <= worth[result[result.size - 1]]
    }
  }

  visits = explore(start, is_open)
  var best = 0
  for k, visit in visits {
    invariant every earlier in 0..k { worth[visits[earlier].patch] <= worth[visits[best].patch] }

    if worth[visit.patch] > worth[visits[best].patch] { best = k }
  }

  // No step leads out of the visited patches, so no walk can end outside them.
  prove every walk: List<Patch> {
    if is_walk(walk, start, is_open) { is_visited(visits, walk[walk.size - 1]) }
  }

  retrace(visits, best, is_open)
}

// `from` is the place, in the list of visits, of the one that led here.
data Visit { patch: Patch, from: Size }

spec fn is_visited(visits: [Visit], patch: Patch) -> Bool {
  any visit in visits { visit.patch == patch }
}

// Each visit but the first is one step on from an earlier one.
spec fn is_tree(visits: [Visit], is_open: [Bool]) -> Bool {
  every k in 1..visits.size {
    visits[k].from < k
      and share_a_side(visits[visits[k].from].patch, visits[k].patch)
      and is_open.get(visits[k].patch) == true
  }
}

// No step leads anywhere new from the first `done` visits.
spec fn is_closed(visits: [Visit], done: Int, is_open: [Bool]) -> Bool {
  every k in 0..min(done, visits.size) {
    every next: Patch {
      if share_a_side(visits[k].patch, next) and is_open.get(next) == true {
        is_visited(visits, next)
      }
    }
  }
}

// Visits every patch that can be reached, nearest first.
fn explore(start: Patch, is_open: [Bool]) -> List<Visit> {
  proved require is_open.size == patches.count
  claim result.size > 0 and result[0].patch == start
  claim is_tree(result, is_open) and is_closed(result, result.size, is_open)

  var visits: List<Visit> = [Visit { patch: start, from: 0 }]
  var is_seen = List.filled(patches.count, false), done = 0
  is_seen[start] = true
  while done < visits.size {
    invariant every patch: Patch {
      if is_seen[patch] { is_visited(visits, patch) }
    }

    here = visits[done].patch
    neighbors = patches.neighbors(here)
    for k, next in neighbors {
      invariant is_tree(visits, is_open) and is_closed(visits, done, is_open)
      invariant every tried in neighbors[..k] { is_seen[tried] or not is_open[tried] }

      if is_seen[next] or not is_open[next] { continue }
      is_seen[next] = true
      visits.push(Visit { patch: next, from: done })
    }

    done += 1
  }

  visits
}

fn retrace(visits: [Visit], last: Size, is_open: [Bool]) -> List<Patch> {
  proved require last < visits.size and is_tree(visits, is_open)
  claim is_walk(result, visits[0].patch, is_open) and result[result.size - 1] == visits[last].patch

  if last == 0 { return [visits[0].patch] }
  retrace(visits, visits[last].from, is_open) + [visits[last].patch]
}
