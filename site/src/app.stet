import widgets/dialog
import widgets/tooltips
import ./finale
import ./coach_bar { CoachBar }
import ./verdict_panel { VerdictPanel }
import ./trial_panel { TrialPanel }
import ./launcher { Launcher }
import ./pass_log { PassLog }
import ./sky { Sky }

view Page() {
  <main class="observatory dark">
    <header class="masthead"><h1>"Worlds Inside the Dust"</h1></header>
    <div class="stage"><Sky/></div>
    <CoachBar/>
    <div class="console">
      if finale.outcome is some(outcome) { <VerdictPanel outcome={outcome}/> }
      <Launcher/>
      if finale.outcome is none { <TrialPanel/> }
      <PassLog/>
    </div>
    <dialog.ConfirmDialog/>
    <tooltips.Tooltips/>
  </main>
}
