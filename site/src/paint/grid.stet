// The grid's dots, with its letters above them and its numbers to their left.
import ../rules/layout { all_sites, column_name, grid_spacing, row_name }
import ../rules/vector { Vector }
import ./brush { Brush }

// The labels are this far from the middle, which is just beyond the outermost dots.
const margin = 77.0

// If the dots are fewer pixels apart than this, as on a phone, only every other label is shown.
const roomy_pixels = 16.0

// A label is left out if other text is within this many pixels of it.
const clearance = 17.0

data Label { text: Text, at: Vector }

fn labels(pixel: F64, other_text: [Vector]) -> List<Label> {
  is_roomy = grid_spacing / pixel >= roomy_pixels
  var found = List<Label>()
  for index in -7..=7 {
    if not is_roomy and index % 2 != 0 { continue }
    along = F64(index) * grid_spacing
    found.push(Label { text: column_name(index), at: Vector { x: along, y: -margin } })
    found.push(Label { text: row_name(index), at: Vector { x: -margin, y: along } })
  }

  found.filter(label => other_text.all(at => at.distance_to(label.at) > clearance * pixel))
}

pub fn draw(brush: Brush, other_text: [Vector]) {
  for site in all_sites { brush.disc(site.point(), 1.1 * brush.pixel, "#ffffff38") }
  for label in labels(brush.pixel, other_text) {
    brush.label(label.text, label.at, "#ffffff80", size: 10)
  }
}
