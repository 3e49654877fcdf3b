// Which survey is open, and keeping it the same between visits and in every tab.
import browser
import storage
import widgets/dialog
import ../rules/cloud { CloudId, Level }
import ../rules/game { Game }
import ../rules/notebook { Notebook }
import ./finale
import ./gestures
import ./levels
import ./survey
import ./theory

// Every tab shows the same survey, so that none can save over another's work.
live saved =
  storage.slot("survey", Notebook { id: survey.first_cloud }, on.outside_change: resume())

var has_resumed = false

live is_under_way = not survey.current.is_revealed and not survey.readings.is_empty()

// Nothing is saved until this has run, or a fresh page would save over the player's survey.
pub fn begin() {
  resume()
  @has_resumed = true
}

task record_and_save {
  run while @has_resumed
  restart on survey.current

  // This comes first, since saving may find newer work and open that in the solved cloud's place.
  levels.record_if_solved()
  save()
}

fn save() {
  (known, latest) = (copy @saved.value, Notebook(survey.current))

  // If there's a save that this tab hasn't heard of, that one stands, and is resumed.
  if latest != known {
    @saved.change(newest => if newest == known { newest = copy latest })
  }
}

// A tab hears of no saves while it's frozen, or while the browser keeps it for the Back button.
task catch_up {
  loop {
    await Window.wait_for(["visibilitychange", "pageshow"])
    @saved.read_again()
  }
}

// Brings this tab in step with the save, and disturbs no more than it has to.
fn resume() {
  resumed = @saved.value.replay()
  match Notebook(resumed).difference_from(Notebook(survey.current)) {
    // The survey stays open, so the player keeps their Undo, aim, chosen pass, drag and waits.
    :set_aside_at_most => survey.set_aside_only(resumed.set_aside)
    :other_work => open(resumed)
    :another_cloud => {
      // A question about leaving one cloud mustn't be answered for another.
      switch_to.stop()
      open(resumed)
    }
  }
}

pub fn start_new(level: Level) {
  switch_to(CloudId { level, number: 1 + Random.below(99_999) })
}

// Starts a fresh survey of a cloud, and asks first if that would lose evidence.
pub action switch_to(id: CloudId) {
  skip if running

  if not @is_under_way or await may_abandon() { open(Game(id)) }
}

fn may_abandon() -> Bool {
  await dialog.confirm(
    "Leave this cloud?",
    detail: "The evidence that you've gathered here will be lost.",
    accept: "Leave",
    decline: "Stay",
    is_destructive: true,
  )
}

fn open(opened: Game) {
  gestures.cancel()
  finale.call_off()
  survey.open(opened)
  theory.forget_history()
}
