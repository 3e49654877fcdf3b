import icons { Icon }
import ../rules/vector { Vector }
import ../state/theory

pub view TrialPanel() {
  <section class="trials" aria-label="Trial masses" tabindex="-1">
    <header>
      <h2>"Trial masses"</h2>
      <button
        class="ghost icon small"
        aria-label="Undo"
        data-tip="Undo"
        disabled={not theory.can_undo}
        on.click={theory.step_back()}
      >
        <Icon name={icons.undo_2}/>
      </button>
      <button
        class="ghost icon small"
        aria-label="Redo"
        data-tip="Redo"
        disabled={not theory.can_redo}
        on.click={theory.step_forward()}
      >
        <Icon name={icons.redo_2}/>
      </button>
      <button
        class="ghost icon small"
        aria-label="Remove mass"
        data-tip="Remove mass"
        disabled={theory.chosen_site is none}
        on.click={theory.remove_chosen()}
      >
        <Icon name={icons.trash_2}/>
      </button>
      <button class="small" disabled={not theory.can_add} on.click={_ = theory.add_near(Vector {})}>
        <Icon name={icons.plus}/>"Add mass"
      </button>
    </header>
    <div class="trial-list">
      for site, mass in theory.trials.masses key site.name() {
        <button
          class="plain trial"
          aria-pressed={theory.chosen_site == site}
          on.click={theory.choose(site)}
        >
          <b>"{mass}"</b>" at {site.name()}"
        </button>
      }
      if theory.trials.masses.is_empty() { <small>"None placed."</small> }
    </div>
    <MassPicker/>
  </section>
}

view MassPicker() {
  live chosen_mass = if theory.chosen_site is some(site) {
    theory.trials.masses.get(site)
  } else {
    none
  }

  <div class="masses" role="group" aria-label="Mass">
    <span aria-hidden="true">"Mass"</span>
    for mass in 1..=9 {
      <button
        class="plain"
        aria-label="Mass {mass}"
        aria-pressed={@chosen_mass == mass}
        disabled={@chosen_mass is none}
        on.click={theory.set_mass(mass)}
      >
        "{mass}"
      </button>
    }
  </div>
}
