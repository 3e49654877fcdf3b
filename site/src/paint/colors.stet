// style.css has each of these too, under the same name.
pub const seen = "#ffc46b"
pub const predicted = "#7fe3ff"
pub const matched = "#8dffb8"
pub const missed = "#ff8296"
pub const set_aside = "#8f8dad"

// Only the canvas has these. A lost beacon shares the red of a miss.
pub const lost = missed
pub const launcher = "#ffffff"
pub const chosen = "#ffffff"
pub const ink = "#0b0a1a"
