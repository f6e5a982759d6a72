// Where the waterholes lie on the map, and which of them the trails join.
import random { Rng }
import ./terrain { Trail, TrailDays, longest_trail }

pub const map_width = 1200
pub const map_height = 820

const start_x = 115
const river_x = 1100
const middle_y = 495

// `offset` counts half rows down from the middle of the map.
pub data Site { column: Int, offset: Int, x: Int, y: Int }

pub fn place_sites(columns: [Int], edit rng: Rng) -> List<Site> {
  half_row = if columns.any(rows => rows > 3) { 82 } else { 108 }
  var sites = List<Site>()
  for column, rows in columns {
    for row in 0..rows {
      offset = 2 * row - (rows - 1)
      x = start_x + (river_x - start_x) * column / (columns.size - 1) + rng.between(-8, 8)
      sites.push(Site { column, offset, x, y: middle_y + offset * half_row + rng.between(-5, 5) })
    }
  }

  sites
}

// Joins each site to those diagonally ahead of it, and sometimes to the one below, so that no two
// trails cross. A trail's `a` is the end that comes first.
pub fn lay_trails(sites: [Site], edit rng: Rng) -> List<Trail> {
  var trails = List<Trail>()
  for a in 0..sites.size {
    for b in a + 1..sites.size {
      ahead = sites[b].column - sites[a].column
      apart = (sites[b].offset - sites[a].offset).abs()
      if ahead == 1 and (apart == 1 or a == 0) {
        trails.push(Trail { a, b, days: rng.between(1, longest_trail) })
      } else if ahead == 0 and apart == 2 and rng.chance(0.4) {
        trails.push(Trail { a, b, days: 1 })
      }
    }
  }

  trails
}
