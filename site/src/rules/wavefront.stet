// Follows a clap outward in every direction, to be watched. No verdict rests on this.
import math { tau }
import ./arc { Arc }
import ./hall { Plan }
import ./segment { Point, chain }
import ./surface { reflectors }
import ./vector { Ray, Vector }

const directions = 900

// One straight stretch of a speck of sound. `from` and `to` are how far it has come, in meters.
pub data Flight { ray: Ray, from: F64, to: F64, bounces: Int }

pub fn Flight.position(self, traveled: F64) -> Vector? {
  if @from <= traveled < @to { @ray.at(traveled - @from) } else { none }
}

// A panel that lies on a wall, the roof or the floor is in front of it. So a panel counts as this
// much nearer, in meters, which is more than rounding can make the two differ by.
const panel_lead = 1e-9

data Target { arc: Arc, absorbs: Bool, lead: F64 = 0.0 }

// A speck ends on the floor, on an absorber, or where it would bounce for the third time.
pub fn flights(plan: Plan, speaker: Point) -> List<Flight> {
  targets = targets_in(plan)
  var found = List<Flight>()
  for i in 0..directions {
    // No speck sets out at a multiple of 45°, or it could go exactly into a joint and slip through.
    angle = tau * (F64(i) + 0.4) / F64(directions)
    var ray = Ray {
      origin: Vector.of(speaker),
      direction: Vector { x: angle.cos(), y: angle.sin() },
    }

    var from = 0.0
    for bounces in 0..=2 {
      (onward, absorbs) = first_bounce(ray, targets) else break
      to = from + ray.origin.distance_to(onward.origin)
      found.push(Flight { ray, from, to, bounces })
      if absorbs { break }
      (ray, from) = (onward, to)
    }
  }

  found
}

fn targets_in(plan: Plan) -> List<Target> {
  steps = chain(plan.seating.floor(plan.length)).filter(step => step.from != step.to)
  reflectors(plan).map(it => Target {
    arc: it.arc,
    absorbs: it.finish == :absorber,
    lead: if it.surface is :panel(_) { panel_lead } else { 0.0 },
  })
    + steps.map(step => Target {
      arc: Arc(Vector.of(step.from), Vector.of(step.to)),
      absorbs: true,
    })
}

// The ray that leaves the nearest target, and whether that target absorbs it.
fn first_bounce(ray: Ray, targets: [Target]) -> (Ray, Bool)? {
  hits = targets.filter_map(it => (it.arc.reflect(try it.arc.struck_by(ray), ray.origin), it))
  (onward, target) =
    try hits.min_by(hit => (ray.origin.distance_to(hit.0.origin) - hit.1.lead).ordered_bits())
  (onward, target.absorbs)
}
