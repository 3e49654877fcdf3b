// The strip under the cloud.
import icons { Icon }
import ./finale
import ./survey
import ./theory

pub view CoachBar() {
  <div class="coach" class.solved={theory.fit == 100}>
    <div class="gauge">
      <b>"{theory.fit}% fit"</b>
      <div class="gauge-track"><div style.width="{theory.fit}%"></div></div>
      <small>"{theory.fits.count(fit => fit == 100)} of {theory.fits.size} matched"</small>
    </div>
    if not survey.current.is_revealed {
      <button class="gale" on.click={finale.blow_dust_away()}>
        <Icon name={icons.wind}/>"Blow the dust away"
      </button>
    }
  </div>
}
