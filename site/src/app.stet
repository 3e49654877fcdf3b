import widgets/dialog
import widgets/toasts
import widgets/tooltips
import ./state/finale
import ./state/keyboard
import ./state/survey
import ./views/coach_bar { CoachBar }
import ./views/launcher { Launcher }
import ./views/masthead { Masthead }
import ./views/pass_log { PassLog }
import ./views/sky { Sky }
import ./views/trial_panel { TrialPanel }
import ./views/verdict_panel { VerdictPanel }

view Page() {
  <main class="observatory dark" on.keydown={keyboard.press(event)}>
    <Masthead/>
    <div class="stage"><Sky key={survey.current.id().code()}/></div>
    <CoachBar/>
    <div class="console">
      if finale.outcome is some(outcome) { <VerdictPanel outcome={outcome}/> }
      <Launcher/>
      if finale.outcome is none { <TrialPanel/> }
      <PassLog/>
    </div>
    <dialog.ConfirmDialog/>
    <toasts.ToastList/>
    <tooltips.Tooltips/>
  </main>
}
