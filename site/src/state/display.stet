// How much the canvas shows. It's no part of a survey, so it's neither saved nor undone.

pub var shows_other_paths = true

pub fn toggle_other_paths() { @shows_other_paths = not @shows_other_paths }
