import icons { Icon }
import ../rules/game { Refusal }
import ../rules/physics { Launch, Speed }
import ../state/survey
import ./wording { turn_text }

table advice(speed: Speed) -> Str {
  4..=8  => "Slow passes reveal and confuse."
  9..=13 => "Brisk passes bend well."
  else   => "Fast passes give simple hints."
}

table excuse(refusal: Refusal) -> Str {
  :already_sent    => "Change the aim to send another."
  :no_beacons_left => "That was your last beacon."
  :dust_is_gone    => "Aim anywhere to see the true path."
}

pub view Launcher() {
  live aim = survey.aim
  live refusal = survey.current.refusal(@aim)

  <section class="launcher" aria-label="Launcher">
    <header>
      <h2>"Launcher"</h2>
      <span class="supply">
        "{survey.current.beacons_left().with_noun("beacon", "beacons")} left"
      </span>
    </header>
    <Dial
      label="From"
      low={0}
      high={359}
      setting={@aim.bearing}
      shown="{@aim.bearing}°"
      on.turn={survey.set_aim(Launch { ..survey.aim, bearing: value })}
    />
    <Dial
      label="Angle"
      low={-70}
      high={70}
      setting={@aim.angle}
      shown={turn_text(F64(@aim.angle))}
      on.turn={survey.set_aim(Launch { ..survey.aim, angle: value })}
    />
    <Dial
      label="Speed"
      low={4}
      high={20}
      setting={@aim.speed}
      shown="{@aim.speed} km/s"
      on.turn={survey.set_aim(Launch { ..survey.aim, speed: value })}
    />
    <footer>
      <button class="primary" disabled={@refusal is not none} on.click={survey.send_beacon()}>
        <Icon name={icons.send}/>"Send beacon"
      </button>
      <small>
        {if @refusal is some(refusal) { excuse(refusal) } else { advice(@aim.speed) }}
      </small>
    </footer>
  </section>
}

view Dial(label: Str, low: Int, high: Int, setting: Int, shown: Str, on.turn: Int) {
  <div class="dial">
    <span aria-hidden="true">{label}</span>
    <input
      type="range"
      aria-label={label}
      aria-valuetext={shown}
      min={low}
      max={high}
      value={setting}
      on.input={on.turn(value)}
      on.keydown={keep_arrow_keys(event)}
    />
    <b>{shown}</b>
  </div>
}

// The page would otherwise take them, to move a trial mass.
fn keep_arrow_keys(event: KeyEvent) {
  if event.key.starts_with("Arrow") { event.stop_propagation() }
}
