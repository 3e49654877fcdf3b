// One survey of one cloud. It gives out its planets only through `revealed_planets`.
import ./cloud { Cloud, CloudId, Level }
import ./layout { Layout }
import ./physics { Launch, Outcome }

pub table beacon_supply(level: Level) -> Int {
  :spark   => 8
  :twins   => 12
  :nursery => 18
  :deep    => 24
}

// That's one more than any cloud has planets.
pub const most_trials = 6

claim every level: Level { level.most < most_trials }

pub data Pass { launch: Launch, outcome: Outcome }

pub type Refusal = dust_is_gone | no_beacons_left | already_sent

pub type Game {
  cloud: Cloud,
  pub readonly passes: List<Pass> = [],
  pub readonly trials: Layout = Layout {},
  pub readonly is_revealed: Bool = false,
}
  // The evidence is always what the hidden planets really do to each beacon.
  claim every pass in @passes {
    identical(pass.outcome, @cloud.planets.fly(pass.launch).outcome)
  }
  claim @passes.size <= beacon_supply(@cloud.id.level)
  claim @trials.masses.size <= 6

pub fn Game.new(id: CloudId) -> Game {
  claim result.id() == id and result.passes.is_empty() and not result.is_revealed

  Game { cloud: Cloud(id) }
}

pub fn Game.id(self) -> CloudId { @cloud.id }

pub fn Game.beacons_left(self) -> Int {
  claim result >= 0 and result + @passes.size == beacon_supply(@cloud.id.level)

  beacon_supply(@cloud.id.level) - @passes.size
}

pub fn Game.revealed_planets(self) -> Layout? {
  claim if @is_revealed { result == @cloud.planets } else { result is none }

  if @is_revealed { @cloud.planets } else { none }
}

// Returns why this beacon can't be sent, or none if it can.
pub fn Game.refusal(self, launch: Launch) -> Refusal? {
  if @is_revealed { return :dust_is_gone }
  if @beacons_left() == 0 { return :no_beacons_left }
  if @passes.any(pass => pass.launch == launch) { return :already_sent }
  none
}

// Returns false if the beacon is refused.
pub fn Game.send(edit self, launch: Launch) -> Bool {
  spec is_new = every pass in old @passes { pass.launch != launch }
  claim result == (is_new and not @is_revealed and old @beacons_left() > 0)
  claim identical(self, Game { ..old self, passes: @passes })
  spec sent = Pass { launch, outcome: old @cloud.planets.fly(launch).outcome }
  claim identical(@passes, if result { old @passes + [sent] } else { old @passes })

  if @refusal(launch) is not none { return false }
  @passes.push(Pass { launch, outcome: @cloud.planets.fly(launch).outcome })
  true
}

// A guess with too many masses is ignored. Once the planets have been seen, the guess is final.
pub fn Game.arrange(edit self, trials: Layout) {
  claim if @is_revealed or trials.masses.size > 6 {
    identical(self, old self)
  } else {
    identical(self, Game { ..old self, trials })
  }

  if not @is_revealed and trials.masses.size <= most_trials { @trials = trials }
}

pub fn Game.blow_dust_away(edit self) {
  claim identical(self, Game { ..old self, is_revealed: true })

  @is_revealed = true
}

// A player who has found the planets is never told otherwise, in whatever order they placed them.
pub proof fn right_guess_predicts_every_pass(game: Game) {
  require game.trials == game.cloud.planets
  claim every pass in game.passes {
    identical(game.trials.fly(pass.launch).outcome, pass.outcome)
  }

  layout.equal_layouts_have_the_same_bodies(game.trials, game.cloud.planets, layout.all_sites)
}
