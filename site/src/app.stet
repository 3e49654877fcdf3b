import widgets/tooltips
import ./trial_panel { TrialPanel }
import ./launcher { Launcher }
import ./pass_log { PassLog }
import ./sky { Sky }

view Page() {
  <main class="observatory dark">
    <header class="masthead"><h1>"Worlds Inside the Dust"</h1></header>
    <div class="stage"><Sky/></div>
    <div class="console"><Launcher/><TrialPanel/><PassLog/></div>
    <tooltips.Tooltips/>
  </main>
}
