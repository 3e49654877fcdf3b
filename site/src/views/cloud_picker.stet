import widgets/dialog
import ../rules/advice { planet_count }
import ../rules/cloud { Level }
import ../rules/game { beacon_supply }
import ../state/levels
import ../state/session

pub view CloudPicker(on.close) {
  fn pick(level: Level) {
    on.close()
    session.start_new(level)
  }

  <dialog.Dialog aria-label="Choose a cloud" on.close={on.close()}>
    <h2>"Choose a cloud"</h2>
    <div class="levels">
      for level in Level.all {
        <button class="plain level level-{level.name}" on.click={pick(level)}>
          solved = levels.solved_count(level)
          if solved > 0 { <small class="earned">"★ {solved} solved"</small> }
          <b>{level.title}</b>
          <small>"{planet_count(level)}, {beacon_supply(level)} beacons"</small>
        </button>
      }
    </div>
    <footer><button on.click={on.close()}>"Cancel"</button></footer>
  </dialog.Dialog>
}
