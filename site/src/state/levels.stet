// The clouds that the player has solved, and the level that comes next.
import storage
import ../rules/cloud { CloudId, Level }
import ./finale
import ./survey

live solved = storage.slot("solved", List<CloudId>())
live is_solved = finale.outcome?.stars == 3

// A perfect survey leads on to the next level, and any other to another try at this one.
pub live next_level: Level = if @is_solved {
  Level.all.get(Int(survey.current.id().level) + 1) else survey.current.id().level
} else {
  survey.current.id().level
}

pub fn solved_count(level: Level) -> Int { @solved.value.count(id => id.level == level) }

// A cloud counts once, however often it's solved.
pub fn record_if_solved() {
  if not @is_solved { return }
  id = survey.current.id()
  @solved.change(ids => if not ids.has(id) { ids.push(id) })
}
