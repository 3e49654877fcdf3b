import ./layout { Layout, Site }

// Each mass is written as (x, y, mass).
pub fn layout_of(masses: [(Int, Int, Int)]) -> Layout {
  var built = Layout {}
  for (x, y, mass) in masses { built = built.with_mass(Site { x, y }, mass) }
  built
}
