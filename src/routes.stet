// Shortest routes through the house. The dog and the owner walk by them, and the owner reasons by
// them.
import ./house { Direction, Spot, Walker }

// Who is walking, and the squares that are closed to them, such as shut doors.
pub data Ways { walker: Walker, blocked: List<Spot> = [] }

fn Ways.allows(self, from: Spot, to: Spot) -> Bool {
  @walker.can_step(from, to) and not @blocked.has(to)
}

// Returns the squares of a shortest route from any start to any goal, including both its ends.
pub fn Ways.shortest(self, starts: [Spot], goals: [Spot]) -> List<Spot>? {
  routes = @routes_from(starts)
  var best: List<Spot>? = none
  for goal in goals {
    if routes.get(goal) is some(route) and not (best is some(known) and known.size <= route.size) {
      best = route
    }
  }

  best
}

// Returns a shortest route to each square that can be reached, by a breadth-first search.
fn Ways.routes_from(self, starts: [Spot]) -> Map<Spot, List<Spot>> {
  var routes = Map<Spot, List<Spot>>(), queue = List<Spot>(), done = 0
  for start in starts {
    routes[start] = [start]
    queue.push(start)
  }

  while done < queue.size {
    from = queue[done]
    route = routes.get(from) else panic("every square in the queue has a route")
    for direction in Direction.all {
      to = from.next(direction)
      is_known = routes.get(to) is some(known) and known.size <= route.size + 1
      if not is_known and @allows(from, to) {
        routes[to] = route + [to]
        queue.push(to)
      }
    }

    done += 1
  }

  routes
}
