import widgets/dialog
import widgets/toasts
import widgets/tooltips
import ./rules/advice { Progress }
import ./state/finale
import ./state/gestures
import ./state/keyboard
import ./state/links
import ./state/session
import ./state/survey
import ./views/coach_bar { CoachBar }
import ./views/launcher { Launcher }
import ./views/masthead { Masthead }
import ./views/pass_log { PassLog }
import ./views/sky { Sky }
import ./views/trial_panel { TrialPanel }
import ./views/verdict_panel { VerdictPanel }

// No guess is made final unless it's ready, or the player has been asked and has said yes.
claim before survey.blow_dust_away() {
  Progress.is_ready returned true or dialog.confirm returned true
}

// The saved survey is opened first, so that a link can ask before replacing it.
task arrive {
  session.begin()
  await links.follow()
}

view Page() {
  <main
    class="observatory dark"
    on.keydown={keyboard.press(event)}
    on.pointerup={gestures.note_outside_click(event)}
  >
    <Masthead/>
    <div class="stage"><Sky key={survey.current.id().code()}/></div>
    <CoachBar/>
    <div class="console">
      if finale.outcome is some(outcome) { <VerdictPanel outcome={outcome}/> }
      <Launcher/>
      if finale.outcome is none { <TrialPanel/> }
      <PassLog/>
    </div>
    <dialog.ConfirmDialog/>
    <toasts.ToastList/>
    <tooltips.Tooltips/>
  </main>
}
