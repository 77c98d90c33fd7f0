// Guesses which field a misspelled name was meant to be.

import ./lines { Field }

// The fewest bytes to add, drop, replace or swap with a neighbor, to turn one word into the other.
fn distance(a: [u8], b: [u8]) -> Int {
  // costs[i][j] is the distance from a[..i] to b[..j]. The first row and column start out right.
  var costs = List.filled_by(a.size + 1, i => List.filled_by(b.size + 1, j => i + j))
  for i in 1..=a.size {
    for j in 1..=b.size {
      replaced = costs[i - 1][j - 1] + (if a[i - 1] == b[j - 1] { 0 } else { 1 })
      costs[i][j] = min(replaced, min(costs[i - 1][j], costs[i][j - 1]) + 1)
      if i > 1 and j > 1 and a[i - 1] == b[j - 2] and a[i - 2] == b[j - 1] {
        costs[i][j] = min(costs[i][j], costs[i - 2][j - 2] + 1)
      }
    }
  }

  costs[a.size][b.size]
}

// Returns none if more than about a third of the field's title would have to be wrong.
fn slips(name: [u8], field: Field) -> Int? {
  most = (field.title.size + 1) / 3
  if name.size > field.title.size + most { return none }
  count = distance(name.lower_ascii(), field.title.lower_ascii())
  if count <= most { count } else { none }
}

pub fn nearest_field(name: [u8]) -> Field? {
  near = Field.all.filter_map(field => slips(name, field).map(count => (field, count)))
  (nearest, _) = try near.min_by(((_, count)) => count)
  nearest
}
