// Where the things that can be pressed are, for both painting and the pointer. `pixel` is the
// length of one pixel, in the cloud's units.
import ./layout { Layout, Site }
import ./physics { Body, Launch, Outcome, cloud_radius }
import ./reading { Reading }
import ./vector { Vector, toward, turn_between }

// The launcher's arrow is this long, and longer by so much for each km/s.
const arrow_stub = 8.0
const arrow_per_speed = 1.2

// A press this many pixels from a handle still takes it.
const reach = 20.0

// A press this many units from the rim brings the launcher there.
const rim_band = 20.0

// Numbers round the rim keep this many pixels apart.
pub const badge_spacing = 23.0

pub type Target = trial(Site) | arrow | launcher | badge(Int) | dust | rim | space

// The nearest handle wins. `trials` is none once they can't be changed.
pub fn target_at(
  point: Vector,
  pixel: F64,
  aim: Launch,
  trials: Layout?,
  passes: [Reading],
) -> Target {
  var spots: List<(Vector, Target)> = [(arrow_tip(aim), :arrow), (aim.start(), :launcher)]
  if trials is some(movable) {
    // A mass is drawn over the arrow, so a press on its disc is meant for it.
    if trial_under(point, pixel, movable) is some(site) { return :trial(site) }
    for site, _ in movable.masses { spots.push((site.point(), :trial(site))) }
  }

  for badge in badges(passes, pixel) { spots.push((badge.at, :badge(badge.pass.number))) }

  spots.retain(spot => spot.0.distance_to(point) <= reach * pixel)
  if spots.min_by(spot => spot.0.distance_to(point)) is some(nearest) { return nearest.1 }
  if (point.length() - cloud_radius).abs() <= rim_band { return :rim }
  if point.length() < cloud_radius and trials is not none { :dust } else { :space }
}

// On a small screen the discs overlap, and the nearest is the one that's meant.
fn trial_under(point: Vector, pixel: F64, trials: Layout) -> Site? {
  pressed = trials.masses.filter((site, mass) => {
    site.point().distance_to(point) <= trial_radius(Body { at: site.point(), mass }, pixel)
  })

  pressed.keys().min_by(site => site.point().distance_to(point))
}

pub fn moved_to(aim: Launch, point: Vector) -> Launch {
  Launch { ..aim, bearing: point.bearing().round().to_int_clamped(low: 0, high: 360) % 360 }
}

// Returns the launch whose arrow ends as near to `tip` as it can.
pub fn aimed_at(aim: Launch, tip: Vector) -> Launch {
  arrow = tip - aim.start()
  angle = turn_between(F64(aim.bearing + 180), arrow.bearing())
  speed = (arrow.length() - arrow_stub) / arrow_per_speed
  Launch {
    bearing: aim.bearing,
    angle: angle.round().to_int_clamped(low: -70, high: 70),
    speed: speed.round().to_int_clamped(low: 4, high: 20),
  }
}

pub fn arrow_tip(aim: Launch) -> Vector {
  aim.start() + toward(aim.heading()) * (arrow_stub + arrow_per_speed * F64(aim.speed))
}

// A beacon's number is shown beyond its exit, or behind its start if it was lost.
pub fn badge_point(launch: Launch, seen: Outcome, pixel: F64) -> Vector {
  match seen {
    :emerged(exit) => exit.at + toward(exit.velocity.bearing()) * (30.0 * pixel)
    :lost => toward(F64(launch.bearing)) * (cloud_radius + 27.0 * pixel)
  }
}

pub data Badge { pass: Reading, at: Vector }

// A number that would cover an earlier one slides round the rim, to whichever side is clear first.
pub fn badges(passes: [Reading], pixel: F64) -> List<Badge> {
  var placed = List<Badge>()
  for pass in passes {
    seen = pass.seen else continue
    wanted = badge_point(pass.launch, seen, pixel)
    var at = wanted
    for degrees in 1..180 {
      if placed.all(other => other.at.distance_to(at) >= badge_spacing * pixel) { break }
      slide = if degrees % 2 == 0 { degrees } else { -degrees }
      at = toward(wanted.bearing() + F64(slide)) * wanted.length()
    }

    placed.push(Badge { pass, at })
  }

  placed
}

// A trial mass is its true size, unless that's too small to hold its number.
pub fn trial_radius(body: Body, pixel: F64) -> F64 { max(body.radius(), 9.0 * pixel) }
