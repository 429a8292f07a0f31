// Turbines in a row can only time the wind along that row, so a layout has to have some breadth.
import ./front { Front }
import ./ground { Spot, squared_distance }

pub const least_breadth = 130

// Twice the triangle's area, with a sign that says which way round its corners go.
pub fn doubled_area(a: Spot, b: Spot, c: Spot) -> Int {
  (b.x - a.x) * (c.y - a.y) - (b.y - a.y) * (c.x - a.x)
}

// Whether each corner is at least `least_breadth` from the line through the other two. The corner
// that's nearest is the one that faces the longest side.
pub fn is_broad_triangle(a: Spot, b: Spot, c: Spot) -> Bool {
  area = doubled_area(a, b, c)
  longest = max(squared_distance(a, b), max(squared_distance(b, c), squared_distance(c, a)))
  longest > 0 and area * area >= least_breadth * least_breadth * longest
}

pub fn is_broad(spots: [Spot]) -> Bool {
  spots.any(a => spots.any(b => spots.any(c => is_broad_triangle(a, b, c))))
}

// The sides of the tightest fence round the spots, which are the pairs with nothing beyond them.
pub fn rim(spots: [Spot]) -> List<(Spot, Spot)> {
  var sides = List<(Spot, Spot)>()
  for a in spots {
    for b in spots {
      if a != b and spots.all(c => doubled_area(a, b, c) >= 0) { sides.push((a, b)) }
    }
  }

  sides
}

// This is what the rule is for: no two fronts cross a broad layout with the same gaps in time.
pub proof fn broad_layout_fixes_the_front(spots: [Spot], one: Front, other: Front) {
  require is_broad(spots) and one != other
  claim any a in spots {
    any b in spots {
      one.reaches(b) - one.reaches(a) != other.reaches(b) - other.reaches(a)
    }
  }

  (east, south) = (one.east - other.east, one.south - other.south)
  broad_layout_fits_no_narrow_strip(spots, east, south)
  prove east * east + south * south > 0
}

// How far `b` is beyond `a` in the direction (east, south), times the length of that direction.
spec fn gap(east: Int, south: Int, a: Spot, b: Spot) -> Int {
  east * (b.x - a.x) + south * (b.y - a.y)
}

spec fn are_apart(east: Int, south: Int, a: Spot, b: Spot) -> Bool {
  gap(east, south, a, b) * gap(east, south, a, b)
    >= least_breadth * least_breadth * (east * east + south * south)
}

// Nor is it ever a near thing. Whichever way a strip narrower than `least_breadth` is laid, a broad
// layout doesn't fit in it.
pub proof fn broad_layout_fits_no_narrow_strip(spots: [Spot], east: Int, south: Int) {
  require is_broad(spots)
  claim any a in spots {
    any b in spots { are_apart(east, south, a, b) }
  }

  prove every a in spots {
    every b in spots {
      every c in spots {
        if is_broad_triangle(a, b, c) { has_side_apart(east, south, a, b, c) }
      }
    }
  } by {
    triangle_fits_no_narrow_strip(east, south, a, b, c)
  }
}

spec fn has_side_apart(east: Int, south: Int, a: Spot, b: Spot, c: Spot) -> Bool {
  are_apart(east, south, a, b) or are_apart(east, south, b, c) or are_apart(east, south, a, c)
}

// A triangle's area is at most its width in any direction times half its longest side.
proof fn triangle_fits_no_narrow_strip(east: Int, south: Int, a: Spot, b: Spot, c: Spot) {
  claim if is_broad_triangle(a, b, c) { has_side_apart(east, south, a, b, c) }

  if not is_broad_triangle(a, b, c) { return }
  (p, q, r) = (gap(east, south, a, b), gap(east, south, b, c), gap(east, south, a, c))
  (ab, bc, ca) = (squared_distance(a, b), squared_distance(b, c), squared_distance(c, a))
  area = doubled_area(a, b, c)
  scale = east * east + south * south
  longest = max(ab, max(bc, ca))
  widest = max(p * p, max(q * q, r * r))
  prove r == p + q
  prove scale * (area * area) == q * r * ab + p * r * bc - p * q * ca
  bound_by_longest(p, q, ab, bc, ca, longest, widest)
  divide_by_longest(scale, area * area, longest, widest)
}

proof fn bound_by_longest(p: Int, q: Int, ab: Int, bc: Int, ca: Int, longest: Int, widest: Int) {
  require 0 <= ab <= longest and 0 <= bc <= longest and 0 <= ca <= longest
  require p * p <= widest and q * q <= widest and (p + q) * (p + q) <= widest
  claim q * (p + q) * ab + p * (p + q) * bc - p * q * ca <= widest * longest
}

proof fn divide_by_longest(scale: Int, squared_area: Int, longest: Int, widest: Int) {
  require scale >= 0 and longest > 0 and scale * squared_area <= widest * longest
  require squared_area >= least_breadth * least_breadth * longest
  claim widest >= least_breadth * least_breadth * scale
}
