import widgets/dialog
import widgets/toasts
import widgets/tooltips
import ./keyboard
import ./masthead { Masthead }
import ./survey
import ./finale
import ./coach_bar { CoachBar }
import ./verdict_panel { VerdictPanel }
import ./trial_panel { TrialPanel }
import ./launcher { Launcher }
import ./pass_log { PassLog }
import ./sky { Sky }

view Page() {
  <main class="observatory dark" on.keydown={keyboard.press(event)}>
    <Masthead/>
    <div class="stage"><Sky key={survey.current.id().code()}/></div>
    <CoachBar/>
    <div class="console">
      if finale.outcome is some(outcome) { <VerdictPanel outcome={outcome}/> }
      <Launcher/>
      if finale.outcome is none { <TrialPanel/> }
      <PassLog/>
    </div>
    <dialog.ConfirmDialog/>
    <toasts.ToastList/>
    <tooltips.Tooltips/>
  </main>
}
