// Blowing the dust away, and what it leaves.
import widgets/dialog
import ../rules/verdict { Verdict, judge }
import ./coach
import ./gestures
import ./survey
import ./theory

const gale_seconds = 3.0

var gale_progress = 1.0

// This runs from 0, while the dust is whole, to 1 when it has all gone.
pub live cleared = if survey.current.is_revealed { @gale_progress } else { 0.0 }

pub live outcome: Verdict? = survey.current.revealed_planets().map(it => judge(it, theory.trials))

pub action blow_dust_away() {
  restart if running

  gestures.finish()
  if not coach.progress.is_ready() and not await is_sure() { return }
  survey.blow_dust_away()
  @gale_progress = if prefers_stillness() { 1.0 } else { 0.0 }
  start = await Window.next_frame()
  while @gale_progress < 1.0 {
    now = await Window.next_frame()
    @gale_progress = min((now - start) / 1000.0 / gale_seconds, 1.0)
  }
}

// Stops the gale, or withdraws its question, which mustn't be answered for another cloud.
pub fn call_off() {
  blow_dust_away.stop()
  @gale_progress = 1.0
}

fn is_sure() -> Bool {
  detail = if theory.matches_every_pass {
    "Other guesses may fit this evidence too, and yours will be final."
  } else {
    "The evidence doesn't back your trial masses yet, and your guess will be final."
  }

  await dialog.confirm(
    "Blow the dust away now?",
    detail: detail,
    accept: "Blow it away",
    decline: "Keep looking",
  )
}

pub fn prefers_stillness() -> Bool { Window.matches_media("(prefers-reduced-motion: reduce)") }
