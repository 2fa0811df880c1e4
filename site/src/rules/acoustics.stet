// Works out how late and how strong a path's sound is, compared with the direct sound.
import ./bounce { Bounce, is_contact_at }
import ./reflection { Decibels, Milliseconds, Reflection, tenths }
import ./segment { Point }
import ./surface { Reflector }
import ./vector { Vector }

// In meters a second, for air at 20 °C.
pub const speed_of_sound = 343.0

// In hertz. This band carries much of what makes speech clear.
const frequency = 1000.0

// Rays would be infinitely loud at a focus, but waves aren't. This allows 6 dB.
const strongest_focus = 4.0

// A share of the direct sound's energy, which stands for anything weaker. It's -99 dB.
const faintest = 1.26e-10

// How much farther it is by way of the bounces than straight, in meters.
spec fn detour_by(bounces: [Bounce], speaker: Vector, ear: Vector) -> F64 {
  (first, last) = (bounces[0].position(), bounces[bounces.size - 1].position())
  outward = speaker.distance_to(first)
  to_last = if bounces.size == 2 { outward + first.distance_to(last) } else { outward }
  to_last + last.distance_to(ear) - speaker.distance_to(ear)
}

pub fn measure(speaker: Point, bounces: [Bounce], ear: Point) -> Reflection {
  require 1 <= bounces.size <= 2
  claim result.speaker == speaker and result.ear == ear
  claim is_contact_at(result.first, bounces[0], Vector.of(speaker))
  claim match result.second {
    none => bounces.size == 1
    some(second) => bounces.size == 2 and is_contact_at(second, bounces[1], Vector.of(ear))
  }

  claim result.delay.units
    == tenths(detour_by(bounces, Vector.of(speaker), Vector.of(ear)) / 343.0 * 1000.0)

  stops = [Vector.of(speaker)] + bounces.map(bounce => bounce.position()) + [Vector.of(ear)]
  detour = length_through(stops) - Vector.of(speaker).distance_to(Vector.of(ear))
  Reflection {
    speaker,
    first: bounces[0].contact(person_facing(0, stops)),
    second: if bounces.size > 1 { bounces[1].contact(person_facing(1, stops)) } else { none },
    ear,
    delay: Milliseconds.units(tenths(detour / speed_of_sound * 1000.0)),
    level: Decibels.units(tenths(10.0 * energy(stops, bounces).max_ignoring_nan(faintest).log10())),
  }
}

fn length_through(stops: [Vector]) -> F64 {
  var length = stops[0].distance_to(stops[1])
  for i in 2..stops.size { length += stops[i - 1].distance_to(stops[i]) }
  length
}

// The speaker for the first bounce, and the ear for the second. Sound leaves a surface at the angle
// that it came at, and the leg between the two can't show that, since in a corner it has no length.
fn person_facing(bounce: Int, stops: [Vector]) -> Vector {
  if bounce == 0 { stops[0] } else { stops[stops.size - 1] }
}

// The energy that arrives, as a share of the direct sound's.
fn energy(stops: [Vector], bounces: [Bounce]) -> F64 {
  (speaker, ear) = (stops[0], stops[stops.size - 1])
  spreading = (speaker.distance_to(ear) / length_through(stops)).powi(2)
  var share =
    spreading * focusing(stops, bounces) * voice(stops[1] - speaker) / voice(ear - speaker)
  for i, bounce in bounces {
    (before, after) = (length_through(stops[..i + 2]), length_through(stops[i + 1..]))
    cosine = incidence(bounce, person_facing(i, stops)).abs()
    share *= reflected(bounce.reflector, cosine, before, after)
  }

  share
}

// The share of the energy that one bounce passes on. Sound that bends around a lining meets the
// surface behind it, so the two reflect as one, with the duller of their finishes.
fn reflected(it: Reflector, cosine: F64, before: F64, after: F64) -> F64 {
  alone = it.finish.reflects * diffraction(2.0 * it.arc.half_chord * cosine, before, after)
  backing = it.backing else return alone
  duller = min(it.finish.reflects, backing.finish.reflects)
  max(alone, duller * diffraction(backing.size * cosine, before, after))
}

// The cosine of the angle of incidence. It's negative for sound that strikes a panel's top.
fn incidence(bounce: Bounce, person: Vector) -> F64 {
  bounce.normal().dot((person - bounce.position()).unit())
}

// Someone who faces the seats is 3 dB quieter straight up, and 12 dB quieter behind.
fn voice(direction: Vector) -> F64 {
  turned_away = (1.0 - direction.unit().x) / 2.0
  10.0.pow(-1.2 * turned_away * turned_away)
}

// Follows a thin beam along the path, and compares its final width with what flat mirrors would
// give. A convex surface widens it, and a concave one narrows it.
fn focusing(stops: [Vector], bounces: [Bounce]) -> F64 {
  var width = stops[0].distance_to(stops[1]), widening = 1.0
  for i, bounce in bounces {
    widening += 2.0 * bounce.reflector.arc.curvature * width
      / incidence(bounce, person_facing(i, stops))
    width += widening * stops[i + 1].distance_to(stops[i + 2])
  }

  min(length_through(stops) / width.abs(), strongest_focus)
}

// Sound bends around a reflector that shows it only a small face. This is Rindel's estimate of the
// share that's still reflected.
fn diffraction(face: F64, before: F64, after: F64) -> F64 {
  mean_distance = 2.0 * before * after / (before + after)
  cutoff = speed_of_sound * mean_distance / (2.0 * face * face)
  min(frequency / cutoff, 1.0)
}
