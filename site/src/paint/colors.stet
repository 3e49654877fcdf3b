// The first four are also in style.css.
pub const seen = "#ffc46b"
pub const predicted = "#7fe3ff"
pub const matched = "#8dffb8"
pub const set_aside = "#8f8dad"
pub const lost = "#ff8296"
pub const launcher = "#ffffff"
pub const ink = "#0b0a1a"
