// Which points of a grid belong to the lens.
//
// The points inside the oval are of two kinds. A point is in the *core* if every point that a
// difference of any order could read is inside too. The others are the *rim*, a thin edge along the
// oval's top and left.

// The most times that a region is differenced in each direction. It's also how far a difference
// reaches to the left of its point, and above it.
pub const max_order = 3

// A packed file has 16 bits for each side.
pub const max_side = 65_535

pub type Side = Int where 1 <= it <= max_side
pub type Coordinate = Int where 0 <= it <= max_side

// The columns or rows from start up to end, which isn't included.
pub data Span { start: Coordinate, end: Coordinate } where start <= end

pub fn Span.size(self) -> Coordinate { @end - @start }

pub fn Span.is_empty(self) -> Bool { @start == @end }

pub fn Span.has(self, at: Int) -> Bool { @start <= at < @end }

// Returns the part of this span that's also in the other. Even if it's empty, it lies in this one.
pub fn Span.overlap(self, other: Span) -> Span {
  claim every at: Int { result.has(at) == (@has(at) and other.has(at)) }
  claim @start <= result.start and result.end <= @end

  start = other.start.clamp(@start, @end)
  Span { start, end: other.end.clamp(start, @end) }
}

// An ellipse of this width and height, centered in a grid. It may be larger than the grid.
pub data Oval { columns: Side, rows: Side, width: Side, height: Side }

// Where it's given no width or no height, the oval touches the grid's sides.
pub fn Oval.in_grid(columns: Side, rows: Side, width: Side?, height: Side?) -> Oval {
  Oval { columns, rows, width: width else columns, height: height else rows }
}

// The equation of an ellipse, multiplied through so that it needs no division.
pub spec fn Oval.encloses(self, x: Int, y: Int) -> Bool {
  (across, down) = (2 * x + 1 - @columns, 2 * y + 1 - @rows)
  across * across * (@height * @height) <= @width * @width * (@height * @height - down * down)
}

pub spec fn Oval.holds_a_point(self) -> Bool {
  any y in 0..@rows {
    any x in 0..@columns { @encloses(x, y) }
  }
}

// Returns the columns of row y that are inside the ellipse, or on it.
pub fn Oval.inside(self, y: Coordinate) -> Span {
  claim every x in 0..@columns { result.has(x) == @encloses(x, y) }
  claim result.end <= @columns

  // Distances are in half steps, since the center may lie between two points.
  from_center = (2 * y + 1 - @rows).abs()
  if from_center > @height {
    prove @width * @width * (@height * @height - from_center * from_center) < 0
    prove every x in 0..@columns { not @encloses(x, y) }

    return Span { start: 0, end: 0 }
  }

  scale = u64(@height * @height)
  limit = u64(@width * @width) * (scale - u64(from_center * from_center))
  reach = Int((limit / scale).isqrt())
  prove every x in 0..@columns { @encloses(x, y) == (-reach <= 2 * x + 1 - @columns <= reach) } by {
    root_is_the_bound(2 * x + 1 - @columns, reach, Int(limit), Int(scale))
  }

  start = max(@columns - reach, 0) / 2
  Span { start, end: @columns - start }
}

pub fn Oval.is_empty(self) -> Bool {
  claim result == not @holds_a_point()

  for y in 0..@rows {
    span = @inside(y)
    if not span.is_empty() {
      prove @encloses(span.start, y)
      return false
    }
  }

  true
}

proof fn root_is_the_bound(n: Int, root: Int, limit: Int, scale: Int) {
  require scale > 0, limit >= 0, root >= 0, root * root <= limit / scale < (root + 1) * (root + 1)
  claim (n * n * scale <= limit) == (-root <= n <= root)
}

// One row of an oval. Its rim is what's inside but not in the core.
pub data RowShape { inside: Span, core: Span }
  where inside.start <= core.start and core.end <= inside.end

// This is the plain rule, which `Outline` is proved to follow.
pub fn Oval.row_shape(self, y: Coordinate) -> RowShape {
  claim result.inside == @inside(y)

  // No difference at a point of the core can read a point outside the oval.
  claim result.core.is_empty()
    or y >= max_order and every up in 0..=max_order {
      @inside(y - up).start <= result.core.start - max_order
        and result.core.end <= @inside(y - up).end
    }

  inside = @inside(y)
  if y < max_order { return RowShape.all_rim(inside) }
  RowShape.below(@inside(y - 3), @inside(y - 2), @inside(y - 1), inside)
}

inline fn RowShape.all_rim(inside: Span) -> RowShape {
  RowShape { inside, core: Span { start: inside.end, end: inside.end } }
}

// Takes what's inside the oval in the three rows above, from the top down, and in the row itself.
inline fn RowShape.below(a: Span, b: Span, c: Span, inside: Span) -> RowShape {
  common = inside.overlap(c).overlap(b).overlap(a)
  if common.size() <= max_order { return RowShape.all_rim(inside) }

  RowShape { inside, core: Span { start: common.start + max_order, end: common.end } }
}

// Gives the shapes of rows in turn, and solves the ellipse only once for each.
pub type Outline { pub readonly oval: Oval, pub readonly y: Coordinate, a: Span, b: Span, c: Span }
  claim @a == @oval.inside(max(@y - 3, 0))
  claim @b == @oval.inside(max(@y - 2, 0))
  claim @c == @oval.inside(max(@y - 1, 0))

// Starts at the row y.
pub fn Outline.new(oval: Oval, y: Coordinate) -> Outline {
  claim result.oval == oval, result.y == y

  Outline {
    oval,
    y,
    a: oval.inside(max(y - 3, 0)),
    b: oval.inside(max(y - 2, 0)),
    c: oval.inside(max(y - 1, 0)),
  }
}

pub fn Outline.next(edit self) -> RowShape {
  require @y < max_side
  claim result == @oval.row_shape(old @y), @y == old @y + 1, @oval == old @oval

  inside = @oval.inside(@y)
  shape = if @y < max_order { RowShape.all_rim(inside) } else { RowShape.below(@a, @b, @c, inside) }
  self = Outline { oval: @oval, y: @y + 1, a: @b, b: @c, c: inside }
  shape
}

pub fn Oval.row_shapes(self) -> List<RowShape> {
  var outline = Outline(self, 0), shapes = List<RowShape>()
  for _ in 0..@rows { shapes.push(outline.next()) }
  shapes
}
