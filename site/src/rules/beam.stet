// The gold beams, which show where the chosen trial mass belongs if the others are right.
import ./beam_shape { BeamShape, shape_allowing_for }
import ./layout { Layout }
import ./reading { Comparison, Reading }

// `number` is the beacon's.
pub data Beam { number: Int, shape: BeamShape }

// Returns the beams that the passes have whenever they don't match. This is too slow to follow a
// drag, and needn't, since it isn't given the chosen mass.
pub fn possible_beams(others: Layout, passes: [Reading]) -> List<Beam> {
  // A beam goes by its own pass's launch and exit, so one that's lost or still inside has none.
  claim every beam in result {
    any pass in passes { is_beam_of(pass, others, beam) }
  }

  claim every pass in passes {
    if pass.seen is some(:emerged(exit))
        and shape_allowing_for(others, pass.launch, exit) is not none {
      any beam in result { is_beam_of(pass, others, beam) }
    }
  }

  passes.filter_map(pass => {
    some(:emerged(exit)) = pass.seen else return none
    Beam { number: pass.number, shape: try shape_allowing_for(others, pass.launch, exit) }
  })
}

spec fn is_beam_of(pass: Reading, others: Layout, beam: Beam) -> Bool {
  beam.number == pass.number
    and pass.seen is some(:emerged(exit))
    and identical(shape_allowing_for(others, pass.launch, exit), some(beam.shape))
}

pub fn matched_numbers(passes: [Comparison]) -> List<Int> {
  claim every number: Int {
    result.has(number) == any it in passes { it.pass.number == number and it.fit() == 100 }
  }

  passes.filter(it => it.is_match()).map(it => it.pass.number)
}

// A pass that the whole guess matches has nothing left to point at, and one that's set aside isn't
// wanted.
pub fn shown(beams: [Beam], matched: [Int], set_aside: Set<Int>) -> List<Beam> {
  claim every beam in result {
    not matched.has(beam.number)
      and not set_aside.has(beam.number)
      and any it in beams { identical(it, beam) }
  }

  claim every beam in beams {
    matched.has(beam.number)
      or set_aside.has(beam.number)
      or any it in result { identical(it, beam) }
  }

  beams.filter(beam => not matched.has(beam.number) and not set_aside.has(beam.number))
}

// Returns the beam with the largest turn, or the lowest number in a tie. Turns are compared as the
// advice gives them, or rounding errors would decide between two passes that mirror each other.
pub fn sharpest(beams: [Beam]) -> read Beam? {
  claim (result is none) == beams.is_empty()
  claim if result is some(best) {
    any beam in beams { identical(beam, best) }
  }

  beams.min_by(beam => (-beam.shape.turn.abs().round_to(1), beam.number))
}
