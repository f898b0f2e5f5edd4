// Shortest routes through the house. The dog and the owner walk by them, and the owner reasons by
// them.
import ./house { Direction, Spot, Walker }

// Who is walking, and the squares that are closed to them, such as shut doors.
pub data Ways { walker: Walker, blocked: List<Spot> = [] }

fn Ways.allows(self, from: Spot, to: Spot) -> Bool {
  @walker.can_step(from, to) and not @blocked.has(to)
}

pub spec fn Ways.is_step(self, from: Spot, to: Spot) -> Bool {
  from.distance(to) == 1 and @allows(from, to)
}

// Whether the walker can set out from one of `starts` and follow these squares, a turn for each
// step.
pub spec fn Ways.is_walk(self, starts: [Spot], walk: [Spot]) -> Bool {
  walk.size > 0
    and starts.has(walk[0])
    and every i in 1..walk.size { @is_step(walk[i - 1], walk[i]) }
}

pub spec fn Ways.is_route(self, starts: [Spot], goals: [Spot], walk: [Spot]) -> Bool {
  @is_walk(starts, walk) and goals.has(walk[walk.size - 1])
}

// Returns the squares of a shortest route from any start to any goal, including both its ends.
pub fn Ways.shortest(self, starts: [Spot], goals: [Spot]) -> List<Spot>? {
  claim if result is some(route) { @is_route(starts, goals, route) }
  claim every other: List<Spot> {
    if @is_route(starts, goals, other) { result is some(route) and route.size <= other.size }
  }

  routes = @routes_from(starts)
  prove every walk: List<Spot> {
    if @is_walk(starts, walk) { has_within(routes, walk[walk.size - 1], walk.size) }
  } by {
    no_walk_is_shorter(self, starts, routes, walk, walk.size - 1)
  }

  var best: List<Spot>? = none
  for goal in goals {
    if routes.get(goal) is some(route) and not (best is some(known) and known.size <= route.size) {
      best = route
    }
  }

  best
}

// Returns a shortest route to each square that can be reached, by a breadth-first search.
fn Ways.routes_from(self, starts: [Spot]) -> Map<Spot, List<Spot>> {
  claim every spot, route in result { @is_walk(starts, route) and route[route.size - 1] == spot }
  claim every start in starts { has_within(result, start, 1) }
  claim every spot, _ in result { @is_settled(result, spot) }

  var routes = Map<Spot, List<Spot>>(), queue = List<Spot>(), done = 0
  for index, start in starts {
    invariant every spot, route in routes {
      starts.has(spot) and route == [spot] and queue.has(spot)
    }

    invariant every earlier in starts[..index] { routes.has(earlier) }

    routes[start] = [start]
    queue.push(start)
  }

  while done < queue.size {
    invariant 0 <= done <= queue.size
    invariant every spot, route in routes {
      @is_walk(starts, route) and route[route.size - 1] == spot
    }

    invariant every start in starts { has_within(routes, start, 1) }
    invariant every spot, _ in routes { queue[done..].has(spot) or @is_settled(routes, spot) }

    from = queue[done]
    route = routes.get(from) else panic("every square in the queue has a route")
    for index, direction in Direction.all {
      invariant done < queue.size and routes.get(from) == route
      invariant every spot, walk in routes {
        @is_walk(starts, walk) and walk[walk.size - 1] == spot
      }

      invariant every start in starts { has_within(routes, start, 1) }
      invariant every spot, _ in routes {
        spot == from or queue[done + 1..].has(spot) or @is_settled(routes, spot)
      }

      invariant every tried in Direction.all[..index] {
        every to: Spot {
          if to.x == from.x + tried.dx and to.y == from.y + tried.dy and @allows(from, to) {
            has_within(routes, to, route.size + 1)
          }
        }
      }

      to = from.next(direction)
      is_known = routes.get(to) is some(known) and known.size <= route.size + 1
      if not is_known and @allows(from, to) {
        routes[to] = route + [to]
        queue.push(to)
      }
    }

    done += 1
  }

  routes
}

spec fn has_within(routes: Map<Spot, List<Spot>>, spot: Spot, squares: Int) -> Bool {
  routes.get(spot) is some(route) and route.size <= squares
}

// No step from this square would improve on the route to its neighbor.
spec fn Ways.is_settled(self, routes: Map<Spot, List<Spot>>, from: Spot) -> Bool {
  routes.get(from) is some(route) and every to: Spot {
    if @is_step(from, to) { has_within(routes, to, route.size + 1) }
  }
}

proof fn no_walk_is_shorter(
  ways: Ways,
  starts: [Spot],
  routes: Map<Spot, List<Spot>>,
  walk: [Spot],
  steps: Int,
) {
  require ways.is_walk(starts, walk) and 0 <= steps < walk.size
  require every start in starts { has_within(routes, start, 1) }
  require every spot, _ in routes { ways.is_settled(routes, spot) }
  claim has_within(routes, walk[steps], steps + 1)

  if steps > 0 { no_walk_is_shorter(ways, starts, routes, walk, steps - 1) }
}
