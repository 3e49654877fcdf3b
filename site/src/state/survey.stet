// The state of the survey that's under way.
import ../rules/cloud { CloudId }
import ../rules/game { Game }
import ../rules/layout { Layout }
import ../rules/physics { Launch }
import ../rules/reading { Reading, Voyage }

// Everyone starts with this cloud, where the first beacon bends plainly.
pub const first_cloud = CloudId { level: :spark, number: 3 }
const first_aim = Launch { bearing: 270, angle: 0, speed: 16 }

const days_per_second = 12.0

pub var current = Game(first_cloud)
pub var aim = first_aim
pub var voyages: List<Voyage> = []
pub var chosen_pass: Int? = none

// This changes far less often than the voyages do, which saves flying the predictions on each
// frame.
live awaited: List<Int> = @current.awaited(@voyages)

pub live readings: List<Reading> = @current.readings(@awaited)
pub live set_aside: Set<Int> = @current.set_aside

// A beacon that's still inside is never set aside.
tested claim every number in @awaited { not @set_aside.has(number) }

pub fn open(opened: Game) {
  @voyages = []
  @current = opened
  launches = opened.launches()
  @aim = launches.last() else first_aim
  @chosen_pass = if launches.is_empty() { none } else { launches.size }
}

pub fn set_aim(launch: Launch) { @aim = launch }

pub fn choose_pass(number: Int) { @chosen_pass = number }

pub fn can_set_aside(number: Int) -> Bool { @current.can_set_aside(number, @awaited) }

pub fn toggle_aside(number: Int) { @current.toggle_aside(number, copy @awaited) }

// Sets these passes aside, and brings the rest back. The numbers come from another tab, which may
// have heard of a beacon that's still awaited here, so the wait for that one ends.
pub fn set_aside_only(numbers: Set<Int>) {
  @voyages.retain(voyage => not numbers.has(voyage.number))
  for number in 1..=@readings.size {
    if numbers.has(number) != @set_aside.has(number) { toggle_aside(number) }
  }
}

pub fn arrange(trials: Layout) { @current.arrange(trials) }

pub fn send_beacon() {
  if not @current.send(@aim) { return }
  number = @current.launches().size
  @voyages.push(Voyage { number })
  @chosen_pass = number
}

pub fn blow_dust_away() {
  @current.blow_dust_away()
  @voyages = []
}

task pass_time {
  run while not @voyages.is_empty()

  var last_frame = await Window.next_frame()
  loop {
    now = await Window.next_frame()
    for edit voyage in @voyages { voyage.days += (now - last_frame) / 1000.0 * days_per_second }
    @voyages = @current.unfinished(@voyages)
    last_frame = now
  }
}
