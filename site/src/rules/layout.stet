// Masses on a grid. The hidden planets are one Layout and the player's trial masses are another.
// The grid is what lets a guess be exactly right, which a slow, chaotic pass demands.
import json { Json }
import ./physics { Body, Exit, Flight, Launch, Mass }
import ./vector { Vector }

pub const grid_spacing = 10.0

pub type GridIndex = Int where -7 <= it <= 7

// A point of the grid. They all lie well inside the cloud.
pub data Site { x: GridIndex, y: GridIndex } where x * x + y * y <= 53
pub Site is Json

pub const all_sites: List<Site> = list_sites()

fn list_sites() -> List<Site> {
  var sites = List<Site>()
  for y in -7..=7 {
    for x in -7..=7 {
      if site_at(x, y) is some(site) { sites.push(site) }
    }
  }

  sites
}

// Returns none if the grid doesn't reach that far.
pub fn site_at(x: Int, y: Int) -> Site? {
  (column, row) = (try GridIndex.of(x), try GridIndex.of(y))
  if column * column + row * row > 53 { return none }
  Site { x: column, y: row }
}

pub fn Site.point(self) -> Vector { Vector { x: F64(@x), y: F64(@y) } * grid_spacing }

// Columns run from A to O and rows from 1 to 15, so the middle is H8.
pub fn Site.name(self) -> Text { column_name(@x) + row_name(@y) }

pub fn column_name(x: GridIndex) -> Text { "{Char(u8(x + 7) + 'A')}" }

pub fn row_name(y: GridIndex) -> Text { "{y + 8}" }

// Counts the steps between two sites, where a diagonal step counts as one.
pub fn Site.steps_to(self, other: Site) -> Int { max((@x - other.x).abs(), (@y - other.y).abs()) }

pub data Layout { masses: Map<Site, Mass> = Map() }

// The bodies are in the grid's order and not the order they were placed in. Otherwise a right guess
// would add up its pulls in another order, round differently, and drift off the real path.
pub fn Layout.bodies(self) -> List<Body> {
  // No mass is left out of the physics.
  claim every site, mass in @masses {
    any body in result { identical(body, Body { at: site.point(), mass }) }
  }

  // Nor does anything else pull on a beacon.
  claim every body in result {
    any site, mass in @masses { identical(body, Body { at: site.point(), mass }) }
  }

  prove every site, _ in @masses { all_sites.has(site) } by { every_site_is_listed(site) }
  @bodies_at(all_sites)
}

fn Layout.bodies_at(self, sites: [Site]) -> List<Body> {
  claim every site in sites {
    if @masses.get(site) is some(mass) {
      any body in result { identical(body, Body { at: site.point(), mass }) }
    }
  }

  sites.filter_map(site => Body { at: site.point(), mass: try @masses.get(site) })
}

pub fn Layout.fly(self, launch: Launch) -> Flight { physics.fly(@bodies(), launch) }

pub fn Layout.fly_back(self, exit: Exit) -> Flight { physics.fly_back(@bodies(), exit) }

pub fn Layout.with_mass(self, site: Site, mass: Mass) -> Layout {
  claim result.masses.get(site) == mass
  claim every other: Site {
    other == site or result.masses.get(other) == @masses.get(other)
  }

  var masses = copy @masses
  masses[site] = mass
  Layout { masses }
}

pub fn Layout.without(self, site: Site) -> Layout {
  claim not result.masses.has(site)
  claim every other: Site {
    other == site or result.masses.get(other) == @masses.get(other)
  }

  var masses = copy @masses
  _ = masses.swap_remove(site)
  Layout { masses }
}

// Nothing moves if `to` is taken.
pub fn Layout.with_move(self, from: Site, to: Site) -> Layout {
  claim if @masses.has(to) { result == self } else { result.masses.get(to) == @masses.get(from) }

  // No mass is ever swallowed by another, or left behind as a copy.
  claim result.masses.size == @masses.size
  claim @masses.has(to) or not result.masses.has(from)
  claim every other: Site {
    other == from or other == to or result.masses.get(other) == @masses.get(other)
  }

  mass = @masses.get(from) else return self
  if @masses.has(to) { return self }
  @without(from).with_mass(to, mass)
}

pub fn Layout.nearest_free_site(self, point: Vector) -> Site? {
  all_sites.filter(site => not @masses.has(site)).min_by(site => site.point().distance_to(point))
}

// This goes by induction over the sites.
pub proof fn equal_layouts_have_the_same_bodies(a: Layout, b: Layout, sites: [Site]) {
  require a == b
  claim identical(a.bodies_at(sites), b.bodies_at(sites))

  if sites.size > 0 {
    equal_layouts_have_the_same_bodies(a, b, sites[..sites.size - 1])
  }
}

proof fn every_site_is_listed(site: Site) {
  claim all_sites.has(site)

  prove every x in -7..=7 {
    every y in -7..=7 {
      if site_at(x, y) is some(found) { all_sites.has(found) }
    }
  }

  prove site_at(site.x, site.y) == site
}
