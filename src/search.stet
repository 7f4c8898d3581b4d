// Explores every set of levels that some jugs can reach, and so finds the fewest moves for each
// amount.
import ./jugs { Levels, Move, Setup, all_allowed, is_allowed, measures, moved, played }

// Every set of levels that can be reached, with a shortest route to it.
pub type Survey { pub readonly setup: Setup, routes: Map<Levels, List<Move>> }
  claim are_real(@setup, @routes)
  claim @routes.get(played(@setup, [])) is some(route) and route.is_empty()
  claim every levels, route in @routes { is_explored(@setup, @routes, levels, route.size) }

// Searches breadth first, so the first route that's found to a set of levels is a shortest one.
pub fn Survey.of(setup: Setup) -> Survey {
  claim result.setup == setup

  moves = setup.moves()
  var routes = Map<Levels, List<Move>>()
  routes[setup.start()] = []
  var frontier: List<Levels> = [setup.start()], depth = 0
  while not frontier.is_empty() {
    invariant are_real(setup, routes)
    invariant routes.get(played(setup, [])) is some(route) and route.is_empty()
    invariant every levels in frontier { routes.get(levels) is some(route) and route.size == depth }
    invariant every levels, route in routes {
      route.size <= depth
        and (frontier.has(levels) or is_explored(setup, routes, levels, route.size))
    }

    var next_frontier = List<Levels>()
    for done, from in frontier {
      invariant are_real(setup, routes)
      invariant routes.get(played(setup, [])) is some(route) and route.is_empty()
      invariant every levels in frontier {
        routes.get(levels) is some(route) and route.size == depth
      }

      invariant every levels in next_frontier {
        routes.get(levels) is some(route) and route.size == depth + 1
      }

      invariant every levels, route in routes {
        route.size <= depth + 1
          and (frontier[done..].has(levels)
            or next_frontier.has(levels)
            or is_explored(setup, routes, levels, route.size))
      }

      next_frontier.append(explore(setup, moves, from, edit routes))
    }

    frontier = next_frontier
    depth += 1
  }

  Survey { setup, routes }
}

// Tries each move from these levels, and returns the levels that hadn't been reached before.
fn explore(
  setup: Setup,
  moves: [Move],
  from: Levels,
  edit routes: Map<Levels, List<Move>>,
) -> List<Levels> {
  proved require every move: Move { moves.has(move) == is_allowed(setup, move) }
  proved require routes.has(from) and are_real(setup, routes)
  claim are_real(setup, routes)
  claim every levels, route in old routes { routes.get(levels) == route }
  claim every levels in result {
    routes.get(levels) is some(route) and route.size == (old routes)[from].size + 1
  }

  claim every levels, _ in routes { (old routes).has(levels) or result.has(levels) }
  claim every move in moves { routes.has(moved(setup, from, move)) }

  route = copy routes[from]
  var found = List<Levels>()
  for move in moves {
    next = setup.after(from, move)
    if routes.has(next) { continue }
    routes[next] = route + [move]
    found.push(next)
  }

  found
}

// Returns the fewest moves that leave exactly this amount in some jug, or none if no moves do.
pub fn Survey.shortest(self, amount: Int) -> List<Move>? {
  claim is_answer(@setup, amount, result)

  var best: List<Move>? = none
  for levels, route in @routes {
    invariant if best is some(known) { measures(@setup, known, amount) }
    invariant every seen, other in @routes {
      if seen.has(amount) and not _rest.has(seen) {
        best is some(known) and known.size <= other.size
      }
    }

    is_beaten = best is some(known) and known.size <= route.size
    if levels.has(amount) and not is_beaten { best = route }
  }

  prove every other: List<Move> {
    if measures(@setup, other, amount) { best is some(known) and known.size <= other.size }
  } by {
    misses_nothing(self, other)
  }

  best
}

// How many different sets of levels can be reached, counting the one at the start.
pub fn Survey.position_count(self) -> Int { @routes.size }

// A right answer is a solution that no other beats, or none if there's no solution of any length.
pub spec fn is_answer(setup: Setup, amount: Int, answer: List<Move>?) -> Bool {
  match answer {
    some(moves) => measures(setup, moves, amount) and every other: List<Move> {
      if measures(setup, other, amount) { moves.size <= other.size }
    }
    none => every other: List<Move> { not measures(setup, other, amount) }
  }
}

spec fn are_real(setup: Setup, routes: Map<Levels, List<Move>>) -> Bool {
  every levels, route in routes { all_allowed(setup, route) and played(setup, route) == levels }
}

// Whether each move from these levels, which took `depth` moves, leads to levels that are known to
// take at most one more.
spec fn is_explored(
  setup: Setup,
  routes: Map<Levels, List<Move>>,
  levels: [Int],
  depth: Int,
) -> Bool {
  every move: Move {
    if is_allowed(setup, move) {
      routes.get(moved(setup, levels, move)) is some(route) and route.size <= depth + 1
    }
  }
}

// Wherever any moves lead, the survey has a route there that's no longer.
proof fn misses_nothing(survey: Survey, moves: [Move]) {
  require all_allowed(survey.setup, moves)
  claim survey.routes.get(played(survey.setup, moves)) is some(route) and route.size <= moves.size

  if not moves.is_empty() { misses_nothing(survey, moves[..moves.size - 1]) }
}
