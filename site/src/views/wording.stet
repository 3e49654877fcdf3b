// How figures are written.

// Writes a turn to the left or the right, such as "12° L".
pub fn turn_text(degrees: F64, places: Int = 0) -> Text {
  rounded = degrees.round_to(places)
  side = if rounded < 0.0 { " L" } else if rounded > 0.0 { " R" } else { "" }
  "{rounded.abs().to_fixed(places)}°{side}"
}

pub fn bearing_text(degrees: F64) -> Text { "{degrees.round_to(1).floor_mod(360.0).to_fixed(1)}°" }

expect turn_text(-12.0) == "12° L" and turn_text(3.26, places: 1) == "3.3° R"
expect turn_text(-0.04, places: 1) == "0.0°"
expect bearing_text(359.97) == "0.0°"
