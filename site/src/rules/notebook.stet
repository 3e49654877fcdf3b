// What's saved of a survey. It has only what the player did, so the planets aren't in it, and the
// evidence is flown afresh when it's read.
import json { Json }
import ./cloud { CloudId }
import ./game { Game }
import ./layout { Site }
import ./physics { Launch, Mass }

pub data Trial { site: Site, mass: Mass }
pub Trial is Json

pub data Notebook {
  id: CloudId,
  launches: List<Launch> = [],
  trials: List<Trial> = [],
  set_aside: List<Int> = [],
  is_revealed: Bool = false,
}

pub Notebook is Json

pub fn Notebook.new(survey: Game) -> Notebook {
  Notebook {
    id: survey.id(),
    launches: survey.launches(),
    trials: survey.trials.masses.map((site, mass) => Trial { site, mass }),
    set_aside: survey.set_aside.keys().sorted(),
    is_revealed: survey.is_revealed,
  }
}

// How far apart two saves are. The work is the beacons, the trial masses and the dust.
pub type Difference = another_cloud | other_work | set_aside_at_most

pub fn Notebook.difference_from(self, other: Notebook) -> Difference {
  if @id != other.id { return :another_cloud }
  is_same_work = Notebook { ..self, set_aside: other.set_aside } == other
  if is_same_work { :set_aside_at_most } else { :other_work }
}

// A save may have been edited, so each step is taken as a player would take it. The game turns down
// a beacon or a mass that's over its limit, and the rest of the survey is kept.
pub fn Notebook.replay(self) -> Game {
  claim result.id() == @id and result.is_revealed == @is_revealed

  var survey = Game(@id)
  for launch in @launches { _ = survey.send(launch) }
  for trial in @trials {
    survey.arrange(survey.trials.with_mass(trial.site, trial.mass))
  }

  for number in Set.of(@set_aside) { survey.toggle_aside(number, []) }
  if @is_revealed { survey.blow_dust_away() }
  survey
}
