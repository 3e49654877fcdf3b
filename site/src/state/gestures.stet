// What the pointer does on the canvas.
import widgets/toasts
import ../rules/camera { Camera }
import ../rules/handles { Target, aimed_at, moved_to }
import ../rules/physics { Launch }
import ../rules/vector { Vector }
import ./survey
import ./theory

// A press that comes this soon after a click, and this near it, is the rest of a double click.
const double_click_ms = 500.0
const double_click_pixels = 30.0

data Click { at: Vector, ms: F64 }

// `offset` is from the pointer to the middle of what it holds, so that nothing jumps when it's
// picked up.
data Drag { pointer: Int, target: Target, offset: Vector, aim_before: Launch }

var drag: Drag? = none
var hovered = Target.space
var last_outside_click: Click? = none

pub live cursor: Literal = if @drag is not none { "grabbing" } else { cursor_over(@hovered) }

table cursor_over(target: Target) -> Literal {
  :trial(_) or :arrow or :launcher => "grab"
  :badge(_) or :rim                => "pointer"
  :dust                            => "crosshair"
  :space                           => "default"
}

fn locate(event: PointerEvent) -> (Vector, Target) {
  lens = Camera { width: event.width, height: event.height }
  point = lens.point_at(event.x, event.y)
  movable = if theory.is_locked { none } else { some(theory.trials) }
  (point, handles.target_at(point, 1.0 / lens.scale(), survey.aim, movable, survey.readings))
}

fn click_of(event: PointerEvent) -> Click {
  Click { at: Vector { x: event.client_x, y: event.client_y }, ms: event.time_stamp }
}

// A click that closes a dialog uncovers the canvas, which mustn't take the rest of a double click.
pub fn note_outside_click(event: PointerEvent) { @last_outside_click = click_of(event) }

fn repeats_outside_click(event: PointerEvent) -> Bool {
  first = @last_outside_click else return false
  second = click_of(event)
  second.ms - first.ms < double_click_ms and second.at.distance_to(first.at) < double_click_pixels
}

pub fn press(event: PointerEvent) {
  if event.button != 0 or (@drag is some(drag) and drag.pointer != event.id) { return }
  if repeats_outside_click(event) { return }
  (point, target) = locate(event)
  aim_before = survey.aim
  var grip = point
  match target {
    :space => return
    :badge(number) => return survey.choose_pass(number)
    :rim => survey.set_aim(moved_to(survey.aim, point))
    :launcher => grip = survey.aim.start()
    :arrow => grip = handles.arrow_tip(survey.aim)
    :trial(site) => grip = theory.pick_up(site)
    :dust => {
      site = theory.add_near(point) else return toasts.show("Remove a trial mass to place another.")
      grip = theory.pick_up(site)
    }
  }

  @drag = Drag { pointer: event.id, target, offset: grip - point, aim_before }
}

pub fn move(event: PointerEvent) {
  (point, target) = locate(event)
  @hovered = target
  held = @drag else return
  if held.pointer != event.id { return }
  match held.target {
    :rim | :launcher => survey.set_aim(moved_to(survey.aim, point + held.offset))
    :arrow => survey.set_aim(aimed_at(survey.aim, point + held.offset))
    else => theory.carry_to(point + held.offset)
  }
}

pub fn release(event: PointerEvent) {
  // The page would otherwise note this as a click outside the canvas.
  event.stop_propagation()
  if @drag?.pointer == event.id { finish() }
}

// Leaves whatever is held where it has got to.
pub fn finish() {
  @drag = none
  theory.put_down()
}

// Puts whatever is held back where it was picked up.
pub fn cancel() {
  held = @drag.take() else return
  if held.target is :rim | :launcher | :arrow { survey.set_aim(held.aim_before) }
  theory.put_back()
}
