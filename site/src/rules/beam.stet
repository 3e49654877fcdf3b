// The gold beams, which show where the chosen trial mass belongs if the others are right.
import ./hint { Hint, hint_allowing_for }
import ./layout { Layout }
import ./reading { Comparison, Reading }

// `number` is the beacon's.
pub data Beam { number: Int, hint: Hint }

// Returns the beams that the passes have whenever they don't match. This is too slow to follow a
// drag, and needn't, since it isn't given the chosen mass.
pub fn possible_beams(others: Layout, passes: [Reading]) -> List<Beam> {
  passes.filter_map(pass => {
    some(:emerged(exit)) = pass.seen else return none
    Beam { number: pass.number, hint: try hint_allowing_for(others, pass.launch, exit) }
  })
}

pub fn matched_numbers(passes: [Comparison]) -> List<Int> {
  passes.filter(it => it.fit() == 100).map(it => it.pass.number)
}

// A pass that the whole guess matches has nothing left to point at.
pub fn unmatched(beams: [Beam], matched: [Int]) -> List<Beam> {
  beams.filter(beam => not matched.has(beam.number))
}

// Returns the beam with the largest turn, or the lowest number in a tie. Turns are compared as the
// advice gives them, or rounding errors would decide between two passes that mirror each other.
pub fn sharpest(beams: [Beam]) -> read Beam? {
  beams.min_by(beam => (-beam.hint.turn.abs().round_to(1), beam.number))
}
