// How alike two outcomes are.
import ./physics { Exit, Outcome }
import ./vector { turn_between }

// Two exits match if they're this close in every way.
const place_tolerance = 1.0
const heading_tolerance = 1.0
const speed_tolerance = 0.1
const days_tolerance = 0.1

// Exits this far apart can be told apart at a glance. It's about three degrees of the rim.
const visible_gap = 5.0

pub type Percent = Int where 0 <= it <= 100

// Returns the worst of the differences between two exits, where 1 is just within tolerance.
fn miss(a: Exit, b: Exit) -> F64 {
  place = a.at.distance_to(b.at) / place_tolerance
  heading = turn_between(a.velocity.bearing(), b.velocity.bearing()).abs() / heading_tolerance
  speed = (a.velocity.length() - b.velocity.length()).abs() / speed_tolerance
  days = (a.days - b.days).abs() / days_tolerance
  max(max(place, heading), max(speed, days))
}

// A match scores 100. Below that the score falls as the miss grows, so it tells warmer from colder.
pub fn fit(seen: Outcome, predicted: Outcome) -> Percent {
  claim if seen is :lost {
    result == (if predicted is :lost { 100 } else { 0 })
  }

  claim if seen is :emerged(_) and predicted is :lost { result == 0 }

  match (seen, predicted) {
    (:emerged(a), :emerged(b)) => fit_of_miss(miss(a, b))
    (:lost, :lost) => 100
    else => 0
  }
}

pub fn is_match(score: Percent) -> Bool { score == 100 }

fn fit_of_miss(size: F64) -> Percent {
  if size <= 1.0 {
    100
  } else {
    (100.0 / (1.0 + size / 12.0)).to_int_clamped(low: 0, high: 99)
  }
}

// The mean is rounded down, so that one bad pass can't hide among many good ones.
pub fn overall_fit(fits: [Percent]) -> Int {
  claim (result == 100) == (fits.size > 0 and fits.all(each_fit => each_fit == 100))

  if fits.is_empty() { 0 } else { fits.sum() / fits.size }
}

pub fn differ_visibly(a: Outcome, b: Outcome) -> Bool {
  claim result
    == if a is :emerged(one) and b is :emerged(other) {
      one.at.distance_to(other.at) >= 5.0
    } else {
      (a is :lost) != (b is :lost)
    }

  match (a, b) {
    (:emerged(one), :emerged(other)) => one.at.distance_to(other.at) >= visible_gap
    (:lost, :lost) => false
    else => true
  }
}
