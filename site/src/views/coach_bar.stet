// The strip under the cloud.
import icons { Icon }
import ../rules/gauge { Gauge }
import ../state/coach
import ../state/finale
import ../state/levels
import ../state/session
import ../state/survey
import ../state/theory

pub view CoachBar() {
  <div class="coach" class.solved={theory.gauge.is_full()}>
    <FitGauge gauge={theory.gauge} aside_count={survey.set_aside.size}/>
    if survey.current.is_revealed {
      <p>"The gold paths are where your beacons really flew."</p>
      // It waits for the gale, or a double click would skip the whole finale.
      <button
        class="primary"
        disabled={finale.cleared < 1.0}
        on.click={session.start_new(levels.next_level)}
      >
        "Next cloud: {levels.next_level.title}"
      </button>
    } else {
      <p role="status">{coach.progress.advice()}</p>
      <button
        class="gale"
        class.ready={coach.progress.is_ready()}
        on.click={finale.blow_dust_away()}
      >
        <Icon name={icons.wind}/>"Blow the dust away"
      </button>
    }
  </div>
}

view FitGauge(gauge: Gauge, aside_count: Int) {
  <div class="gauge">
    <b>
      if gauge.in_use > 0 {
        "{gauge.fit}% fit"
      } else if aside_count > 0 {
        "No passes in use"
      } else {
        "No evidence yet"
      }
    </b>
    <div class="gauge-track"><div style.width="{gauge.fit}%"></div></div>
    <small>
      "{gauge.matched} of {gauge.in_use} matched"
      if aside_count > 0 { ", " <span>"{aside_count} set aside"</span> }
    </small>
  </div>
}
