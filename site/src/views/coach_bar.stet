// The strip under the cloud.
import icons { Icon }
import ../state/coach
import ../state/finale
import ../state/session
import ../state/survey
import ../state/theory

pub view CoachBar() {
  <div class="coach" class.solved={theory.fit == 100}>
    <div class="gauge">
      <b>
        if theory.fits.is_empty() { "No evidence yet" } else { "{theory.fit}% fit" }
      </b>
      <div class="gauge-track"><div style.width="{theory.fit}%"></div></div>
      <small>"{theory.fits.count(fit => fit == 100)} of {theory.fits.size} matched"</small>
    </div>
    if survey.current.is_revealed {
      <p>"The gold paths are where your beacons really flew."</p>
      // It waits for the gale, or a double click would skip the whole finale.
      <button
        class="primary"
        disabled={finale.cleared < 1.0}
        on.click={session.start_new(session.next_level)}
      >
        "Next cloud: {session.next_level.title}"
      </button>
    } else {
      <p role="status">{coach.progress.advice()}</p>
      <button
        class="gale"
        class.ready={coach.progress.is_ready()}
        on.click={finale.blow_dust_away()}
      >
        <Icon name={icons.wind}/>"Blow the dust away"
      </button>
    }
  </div>
}
