// Finds the paths that obey the law of reflection, as if nothing were in their way.
//
// Each route has a search of its own. Most follow a fan of rays, but the way around a square corner
// is worked out directly.
import ./bounce { Bounce }
import ./corner { Corner, corner_of }
import ./fan { Fan, Route }
import ./surface { Reflector }
import ./vector { Vector }

type Method = fan(Fan) | corner(Corner)

pub type Search { route: Route, method: Method }
  claim match @method {
    :fan(fan) => identical(fan.route, @route) and corner_on(@route) is none
    :corner(corner) => identical(corner_on(@route), corner)
  }

spec fn corner_on(route: Route) -> Corner? { corner_of(route.first, try route.second) }

spec fn Search.takes(self, source: Vector, first: Reflector, second: Reflector?) -> Bool {
  identical(@route, Route { source, first, second })
}

pub spec fn Search.keeps_to(self, reflectors: [Reflector]) -> Bool {
  is_among(@route.first, reflectors)
    and if @route.second is some(second) { is_among(second, reflectors) }
}

spec fn is_among(reflector: Reflector, reflectors: [Reflector]) -> Bool {
  any other in reflectors { identical(other, reflector) }
}

// A search for every route of one bounce or two. A curved panel may follow itself.
pub fn searches(source: Vector, reflectors: [Reflector]) -> List<Search> {
  claim every first in reflectors {
    any search in result { search.takes(source, first, none) }
  }

  claim every first in reflectors {
    every second in reflectors {
      if second.surface != first.surface or first.arc.curvature != 0.0 {
        any search in result { search.takes(source, first, second) }
      }
    }
  }

  claim every search in result { search.keeps_to(reflectors) }

  var found = List<Search>()
  for done, first in reflectors {
    invariant every earlier in reflectors[..done] {
      is_followed(earlier, reflectors, source, found)
    }

    single = Fan(source, first)
    for at, second in reflectors {
      invariant every earlier in reflectors[..done] {
        is_followed(earlier, reflectors, source, found)
      }

      invariant is_followed(first, reflectors[..at], source, found)

      if second.surface == first.surface and first.arc.curvature == 0.0 { continue }
      found.push(search_on(single, second))
    }

    found.push(Search { route: single.route, method: :fan(single) })
  }

  found
}

// Whether there's a search from this surface to each of the others that can come after it.
spec fn is_followed(
  first: Reflector,
  others: [Reflector],
  source: Vector,
  found: [Search],
) -> Bool {
  every second in others {
    if second.surface != first.surface or first.arc.curvature != 0.0 {
      any search in found { search.takes(source, first, second) }
    }
  }
}

// The search for the sound that goes on from a single bounce to a second surface.
fn search_on(single: Fan, second: Reflector) -> Search {
  method: Method = match corner_of(single.route.first, second) {
    some(corner) => :corner(corner)
    none => :fan(single.followed_by(second))
  }

  Search { route: Route { ..single.route, second }, method }
}

// The bounces of each path that takes this search's route to the target.
pub fn Search.paths_to(self, target: Vector) -> List<List<Bounce>> {
  claim every path in result { @route.is_taken_by(path) }

  match @method {
    :fan(fan) => fan.paths_to(target)
    :corner(corner) => {
      // Both routes around a corner get the same path, and it belongs to just one of them.
      path = corner.path(@route.source.nearest_point(), target.nearest_point()) else return []
      if path[0].reflector.arc.stance() == @route.first.arc.stance() { [path] } else { [] }
    }
  }
}

// The harms to rule out are an echo from a square corner that's lost, and one that's found twice.
// Between them, the two routes around a corner find its one path once.
pub proof fn a_corner_is_turned_once(
  search: Search,
  opposite: Search,
  source: Vector,
  one: Reflector,
  other: Reflector,
  target: Vector,
) {
  require search.takes(source, one, other), opposite.takes(source, other, one)
  claim if corner_of(one, other) is some(corner) {
    is_found = corner.path(source.nearest_point(), target.nearest_point()) is not none
    search.paths_to(target).size + opposite.paths_to(target).size == if is_found { 1 } else { 0 }
  }
}
