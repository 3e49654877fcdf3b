// One survey of one cloud. It gives out its planets only through `revealed_planets`, and what
// became of its beacons only through `readings`.
import ./advice { Progress }
import ./cloud { Cloud, CloudId, Level }
import ./guess { Guess, Hold }
import ./layout { Layout }
import ./physics { Launch, Outcome }
import ./reading { Reading, Voyage, afterglow_days, day_of_news }

pub table beacon_supply(level: Level) -> Int {
  :spark   => 8
  :twins   => 12
  :nursery => 18
  :deep    => 24
}

// That's one more than any cloud has planets.
pub const most_trials = 6

claim every level: Level { level.most < most_trials }

data Pass { launch: Launch, outcome: Outcome }

pub type Refusal = dust_is_gone | no_beacons_left | already_sent

pub type Game {
  cloud: Cloud,
  passes: List<Pass> = [],
  pub readonly trials: Layout = Layout {},
  pub readonly set_aside: Set<Int> = Set(),
  pub readonly is_revealed: Bool = false,
}
  // The evidence is always what the hidden planets really do to each beacon.
  claim every pass in @passes {
    identical(pass.outcome, @cloud.planets.fly(pass.launch).outcome)
  }
  claim @passes.size <= beacon_supply(@cloud.id.level)
  claim @trials.masses.size <= 6
  // Passes are set aside by their numbers, and only while the dust is there.
  claim every number in @set_aside { 1 <= number <= @passes.size and not @is_revealed }

pub fn Game.new(id: CloudId) -> Game {
  claim result.id() == id and result.passes.is_empty() and not result.is_revealed
  claim result.set_aside.is_empty()

  Game { cloud: Cloud(id) }
}

pub fn Game.id(self) -> CloudId { @cloud.id }

pub fn Game.beacons_left(self) -> Int {
  claim result >= 0 and result + @passes.size == beacon_supply(@cloud.id.level)

  beacon_supply(@cloud.id.level) - @passes.size
}

pub fn Game.launches(self) -> List<Launch> { @passes.map(pass => pass.launch) }

// Returns the numbers of the beacons that haven't been heard of yet.
pub fn Game.awaited(self, voyages: [Voyage]) -> List<Int> {
  require @has_sent(voyages)
  claim never panics

  voyages.filter(voyage => voyage.days < @news_day(voyage)).map(voyage => voyage.number)
}

// Returns the voyages that still have something to show.
pub fn Game.unfinished(self, voyages: [Voyage]) -> List<Voyage> {
  require @has_sent(voyages)
  claim never panics

  voyages.filter(voyage => voyage.days - @news_day(voyage) < afterglow_days)
}

fn Game.has_sent(self, voyages: [Voyage]) -> Bool {
  voyages.all(voyage => 1 <= voyage.number <= @passes.size)
}

fn Game.news_day(self, voyage: Voyage) -> F64 { day_of_news(@passes[voyage.number - 1].outcome) }

pub fn Game.readings(self, awaited: [Int]) -> List<Reading> {
  claim result.size == @passes.size
  claim every index, pass in @passes {
    identical(result[index], Reading {
      number: index + 1,
      launch: pass.launch,
      seen: if awaited.has(index + 1) { none } else { @cloud.planets.fly(pass.launch).outcome },
    })
  }

  List.filled_by(@passes.size, index => {
    (pass, number) = (@passes[index], index + 1)
    seen = if awaited.has(number) { none } else { some(pass.outcome) }
    Reading { number, launch: pass.launch, seen }
  })
}

pub fn Game.revealed_planets(self) -> Layout? {
  claim if @is_revealed { result == @cloud.planets } else { result is none }

  if @is_revealed { @cloud.planets } else { none }
}

// Returns why this beacon can't be sent, or none if it can.
pub fn Game.refusal(self, launch: Launch) -> Refusal? {
  if @is_revealed { return :dust_is_gone }
  if @beacons_left() == 0 { return :no_beacons_left }
  if @passes.any(pass => pass.launch == launch) { return :already_sent }
  none
}

// Returns false if the beacon is refused.
pub fn Game.send(edit self, launch: Launch) -> Bool {
  spec is_new = every pass in old @passes { pass.launch != launch }
  claim result == (is_new and not @is_revealed and old @beacons_left() > 0)
  claim identical(self, Game { ..old self, passes: @passes })
  spec sent = Pass { launch, outcome: old @cloud.planets.fly(launch).outcome }
  claim identical(@passes, if result { old @passes + [sent] } else { old @passes })

  if @refusal(launch) is not none { return false }
  @passes.push(Pass { launch, outcome: @cloud.planets.fly(launch).outcome })
  true
}

// A guess with too many masses is ignored. Once the planets have been seen, the guess is final.
pub fn Game.arrange(edit self, trials: Layout) {
  claim if @is_revealed or trials.masses.size > 6 {
    identical(self, old self)
  } else {
    identical(self, Game { ..old self, trials })
  }

  if not @is_revealed and trials.masses.size <= most_trials { @trials = trials }
}

pub fn Game.can_set_aside(self, number: Int, awaited: [Int]) -> Bool {
  1 <= number <= @passes.size and not awaited.has(number) and not @is_revealed
}

// Sets a pass aside if it can be, or brings it back.
pub fn Game.toggle_aside(edit self, number: Int, awaited: [Int]) {
  claim identical(self, Game { ..old self, set_aside: @set_aside })
  claim every other: Int {
    if other != number { @set_aside.has(other) == (old @set_aside).has(other) }
  }

  spec has_news = 1 <= number <= old @passes.size and not awaited.has(number)
  claim @set_aside.has(number)
    == (has_news and not @is_revealed and not (old @set_aside).has(number))

  if @set_aside.has(number) {
    @set_aside.swap_remove(number)
  } else if @can_set_aside(number, awaited) {
    @set_aside.add(number)
  }
}

pub fn Game.blow_dust_away(edit self) {
  claim identical(self, Game { ..old self, set_aside: @set_aside, is_revealed: true })
  claim @set_aside.is_empty()

  @set_aside.clear()
  @is_revealed = true
}

// A player who has found the planets is never told otherwise, in whatever order they placed them.
pub proof fn right_guess_predicts_every_pass(game: Game) {
  require game.trials == game.cloud.planets
  claim every pass in game.passes {
    identical(game.trials.fly(pass.launch).outcome, pass.outcome)
  }

  layout.equal_layouts_have_the_same_bodies(game.trials, game.cloud.planets, layout.all_sites)
}

// The same goes for the predictions that the page shows, right along each path. It holds as soon as
// the last mass snaps into place, before it's put down.
pub proof fn right_guess_shows_the_true_paths(
  game: Game,
  hold: Hold?,
  awaited: [Int],
  placed: Layout,
) {
  require match hold {
    none => identical(placed, game.trials)
    some(held) => held.snapped_to(game.trials) is some(site)
      and identical(placed, game.trials.with_move(held.from, site))
  }

  require placed == game.cloud.planets
  claim every comparison in Guess(game.trials, hold).compare(game.readings(awaited)) {
    identical(comparison.predicted, game.cloud.planets.fly(comparison.pass.launch))
      and if comparison.pass.seen is some(seen) { identical(comparison.predicted.outcome, seen) }
  }

  layout.equal_layouts_have_the_same_bodies(placed, game.cloud.planets, layout.all_sites)
}

// A beacon is heard of on the day that it comes out, or on day 60 if it never does.
spec fn is_early(game: Game, voyage: Voyage) -> Bool {
  require 1 <= voyage.number <= game.passes.size

  match game.passes[voyage.number - 1].outcome {
    :emerged(exit) => voyage.days < exit.days
    :lost => voyage.days < 60.0
  }
}

// An exit isn't given out before its day, and the wait for a lost beacon is always the same.
pub proof fn news_comes_on_its_day(game: Game, voyages: [Voyage]) {
  require game.has_sent(voyages)
  claim every pass in game.readings(game.awaited(voyages)) {
    (pass.seen is none)
      == any voyage in voyages { voyage.number == pass.number and is_early(game, voyage) }
  }
}

// The page replaces its voyages with the unfinished ones on each frame, which mustn't end a wait.
pub proof fn no_wait_is_cut_short(game: Game, voyages: [Voyage]) {
  require game.has_sent(voyages)
  claim every voyage in voyages {
    if is_early(game, voyage) {
      any kept in game.unfinished(voyages) { identical(kept, voyage) }
    }
  }
}

// A guess is never called ready while there's news to come, which might refute it.
pub proof fn nothing_is_ready_before_the_news(
  game: Game,
  voyages: [Voyage],
  guess: Guess,
  progress: Progress,
) {
  require game.has_sent(voyages)
  require identical(progress.passes, guess.compare(game.readings(game.awaited(voyages))))
  claim every voyage in voyages {
    if is_early(game, voyage) { not progress.is_ready() }
  }
}

// Take two surveys with any planets at all, where the player did the same and has heard the same so
// far. Nothing that the page can ask of a survey tells them apart.
pub proof fn only_the_news_depends_on_the_planets(
  one: Game,
  other: Game,
  voyages: [Voyage],
  aim: Launch,
  number: Int,
) {
  require not one.is_revealed and not other.is_revealed
  require one.id().level == other.id().level and one.launches() == other.launches()
  require one.has_sent(voyages)
  require every voyage in voyages { has_same_news(one, other, voyage) }
  require every index, pass in one.passes {
    identical(pass, other.passes[index]) or any voyage in voyages { voyage.number == index + 1 }
  }

  claim one.awaited(voyages) == other.awaited(voyages)
  claim identical(one.unfinished(voyages), other.unfinished(voyages))
  claim identical(one.readings(one.awaited(voyages)), other.readings(other.awaited(voyages)))
  claim one.refusal(aim) == other.refusal(aim) and one.beacons_left() == other.beacons_left()
  claim one.revealed_planets() == other.revealed_planets()
  claim one.can_set_aside(number, one.awaited(voyages))
    == other.can_set_aside(number, other.awaited(voyages))

  waits_agree(one, other, voyages)
}

// This goes by induction over the voyages.
proof fn waits_agree(one: Game, other: Game, voyages: [Voyage]) {
  require one.has_sent(voyages) and other.has_sent(voyages)
  require every voyage in voyages { has_same_news(one, other, voyage) }
  claim one.awaited(voyages) == other.awaited(voyages)
  claim identical(one.unfinished(voyages), other.unfinished(voyages))

  last = voyages.last() else return
  early_is_within_afterglow(last.days, one.news_day(last))
  early_is_within_afterglow(last.days, other.news_day(last))
  waits_agree(one, other, voyages[..voyages.size - 1])
}

proof fn early_is_within_afterglow(days: F64, news_day: F64) {
  claim if days < news_day { days - news_day < afterglow_days }
}

// Either this beacon ended the same way in both surveys, or it hasn't been heard of in either.
spec fn has_same_news(one: Game, other: Game, voyage: Voyage) -> Bool {
  require 1 <= voyage.number <= min(one.passes.size, other.passes.size)

  identical(one.passes[voyage.number - 1], other.passes[voyage.number - 1])
    or (is_early(one, voyage) and is_early(other, voyage))
}
