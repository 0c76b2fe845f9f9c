// Why the three tests in `Stretch.touches` pass just when the stretch meets the rectangle.
//
// A point between whole millimeters is kept as whole numbers and a scale to divide them by.
part of stretch

spec data Vector { x: Int, y: Int }

spec fn dot(a: Vector, b: Vector) -> Int { a.x * b.x + a.y * b.y }

spec fn cross(a: Vector, b: Vector) -> Int { a.x * b.y - a.y * b.x }

spec fn step(from: Point, to: Point) -> Vector { Vector { x: to.x - from.x, y: to.y - from.y } }

// The step from a point to (x / scale, y / scale), times the scale.
spec fn scaled_step(from: Point, x: Int, y: Int, scale: Int) -> Vector {
  Vector { x: x - from.x * scale, y: y - from.y * scale }
}

// What's left of a step after going `times` along a line.
spec fn rest_of(whole: Vector, line: Vector, times: Int) -> Vector {
  Vector { x: whole.x - line.x * times, y: whole.y - line.y * times }
}

spec fn Stretch.offset_of(self, x: Int, y: Int, scale: Int) -> Int {
  cross(step(@from, @to), scaled_step(@from, x, y, scale))
}

spec fn Stretch.least_offset(self, target: Rectangle) -> Int { @offsets_of(target).0 }

spec fn Stretch.greatest_offset(self, target: Rectangle) -> Int { @offsets_of(target).1 }

// The rectangle's offset that's nearest to 0.
spec fn Stretch.smallest_offset(self, target: Rectangle) -> Int {
  max(@least_offset(target), min(@greatest_offset(target), 0))
}

spec fn Stretch.reversed(self) -> Stretch { Stretch { from: @to, to: @from, radius: @radius } }

spec fn Stretch.passes_the_tests(self, target: Rectangle) -> Bool {
  @is_in_line_with(target)
    and not falls_short(@from, @to, @radius, target)
    and not falls_short(@to, @from, @radius, target)
}

proof fn three_tests_decide(stretch: Stretch, target: Rectangle) {
  claim stretch.passes_the_tests(target) == any meeting: Meeting { stretch.meets(target, meeting) }

  prove every meeting: Meeting {
    if stretch.meets(target, meeting) { stretch.passes_the_tests(target) }
  } by {
    spec backward = Meeting { ..meeting, along: meeting.scale - meeting.along }
    meeting_is_in_line(stretch, target, meeting)
    meeting_is_not_short(stretch, target, meeting)

    // The far end is the start of the same stretch, run backward.
    prove stretch.reversed().meets(target, backward)
    meeting_is_not_short(stretch.reversed(), target, backward)
  }

  if stretch.passes_the_tests(target) {
    (first, last) = (target.nearest_to(stretch.from), target.nearest_to(stretch.to))
    if stretch.from.squared_distance(first) <= stretch.radius * stretch.radius {
      prove stretch.meets(target, Meeting { x: first.x, y: first.y, along: 0, scale: 1 })
    } else if stretch.to.squared_distance(last) <= stretch.radius * stretch.radius {
      prove stretch.meets(target, Meeting { x: last.x, y: last.y, along: 1, scale: 1 })
    } else {
      meets_between_the_ends(stretch, target)
    }
  }
}

proof fn meeting_as_steps(stretch: Stretch, target: Rectangle, meeting: Meeting) {
  spec whole = scaled_step(stretch.from, meeting.x, meeting.y, meeting.scale)
  spec rest = rest_of(whole, step(stretch.from, stretch.to), meeting.along)

  require target.has_scaled(meeting.x, meeting.y, meeting.scale),
    0 <= meeting.along <= meeting.scale

  claim stretch.meets(target, meeting)
    == (dot(rest, rest) <= (stretch.radius * meeting.scale).power(2))
}

proof fn in_line_by_offset(stretch: Stretch, target: Rectangle) {
  spec line = step(stretch.from, stretch.to)

  claim stretch.is_in_line_with(target)
    == (stretch.smallest_offset(target).power(2) <= stretch.radius.power(2) * dot(line, line))
}

proof fn meeting_is_in_line(stretch: Stretch, target: Rectangle, meeting: Meeting) {
  require stretch.meets(target, meeting)
  claim stretch.is_in_line_with(target)

  Meeting { x, y, along, scale } = meeting
  line = step(stretch.from, stretch.to)
  rest = rest_of(scaled_step(stretch.from, x, y, scale), line, along)
  meeting_as_steps(stretch, target, meeting)
  in_line_by_offset(stretch, target)
  prove cross(line, rest) == stretch.offset_of(x, y, scale)
  offsets_are_bounds(stretch, target, x, y, scale)
  prove stretch.smallest_offset(target).abs() * scale <= cross(line, rest).abs()
  short_step_has_small_offset(
    line,
    rest,
    stretch.smallest_offset(target).abs(),
    stretch.radius,
    scale,
  )
}

proof fn short_step_has_small_offset(
  line: Vector,
  rest: Vector,
  gap: Int,
  radius: Int,
  scale: Int,
) {
  require scale > 0, gap >= 0, gap * scale <= cross(line, rest).abs()
  require dot(rest, rest) <= (radius * scale).power(2)
  claim gap * gap <= radius * radius * dot(line, line)

  pythagoras(line, rest, rest)
  product_grows(gap * scale, gap * scale, cross(line, rest).abs(), cross(line, rest).abs())
  mul_monotonic(dot(rest, rest), (radius * scale).power(2), dot(line, line))
  prove gap * gap * (scale * scale) <= radius * radius * dot(line, line) * (scale * scale)
}

proof fn meeting_is_not_short(stretch: Stretch, target: Rectangle, meeting: Meeting) {
  require stretch.meets(target, meeting)
  claim not falls_short(stretch.from, stretch.to, stretch.radius, target)

  Meeting { x, y, along, scale } = meeting
  line = step(stretch.from, stretch.to)
  near = step(stretch.from, target.nearest_to(stretch.from))
  whole = scaled_step(stretch.from, x, y, scale)
  rest = rest_of(whole, line, along)
  meeting_as_steps(stretch, target, meeting)
  if dot(near, line) <= 0 {
    nothing_is_nearer(target, stretch.from, x, y, scale)
    longer_step_is_within(near, rest, stretch.radius, scale)
  }
}

proof fn longer_step_is_within(near: Vector, rest: Vector, radius: Int, scale: Int) {
  require scale > 0, dot(near, near) * scale <= dot(near, rest)
  require dot(rest, rest) <= (radius * scale).power(2)
  claim dot(near, near) <= radius * radius

  beyond = rest_of(rest, near, scale)
  prove dot(beyond, beyond) >= 0
  prove dot(near, near) * (scale * scale) <= dot(rest, rest)
}

// If the line gets nearer to the rectangle as it leaves each end, it meets it beside the point that
// has the smallest offset. That's a corner, or else where the line crosses a diagonal.
proof fn meets_between_the_ends(stretch: Stretch, target: Rectangle) {
  require stretch.is_in_line_with(target)
  require approaches(stretch.from, stretch.to, target), approaches(stretch.to, stretch.from, target)
  claim any meeting: Meeting { stretch.meets(target, meeting) }

  (least, greatest) = stretch.offsets_of(target)
  (a, b) = (stretch.lowest_corner(target), stretch.reversed().lowest_corner(target))
  corners_are_extremes(stretch, target)
  if least >= 0 {
    meets_beside(stretch, target, a.x, a.y, 1)
  } else if greatest <= 0 {
    meets_beside(stretch, target, b.x, b.y, 1)
  } else {
    (x, y) = (a.x * greatest - b.x * least, a.y * greatest - b.y * least)
    mean_is_between(target.low.x, target.high.x, a.x, b.x, greatest, -least)
    mean_is_between(target.low.y, target.high.y, a.y, b.y, greatest, -least)
    offsets_mix(stretch, a, b, greatest, -least)
    meets_beside(stretch, target, x, y, greatest - least)
  }
}

spec fn approaches(end: Point, other_end: Point, target: Rectangle) -> Bool {
  dot(step(end, target.nearest_to(end)), step(end, other_end)) > 0
}

spec fn Stretch.lowest_corner(self, target: Rectangle) -> Point {
  Point {
    x: if @to.y > @from.y { target.high.x } else { target.low.x },
    y: if @to.x > @from.x { target.low.y } else { target.high.y },
  }
}

proof fn corners_are_extremes(stretch: Stretch, target: Rectangle) {
  spec a = stretch.lowest_corner(target)
  spec b = stretch.reversed().lowest_corner(target)

  claim stretch.offset_of(a.x, a.y, 1) == stretch.least_offset(target)
  claim stretch.offset_of(b.x, b.y, 1) == stretch.greatest_offset(target)
}

proof fn mean_is_between(low: Int, high: Int, a: Int, b: Int, a_weight: Int, b_weight: Int) {
  require low <= a <= high, low <= b <= high, a_weight >= 0, b_weight >= 0
  claim low * (a_weight + b_weight) <= a * a_weight + b * b_weight <= high * (a_weight + b_weight)
}

proof fn offsets_mix(stretch: Stretch, a: Point, b: Point, a_weight: Int, b_weight: Int) {
  claim stretch.offset_of(
    a.x * a_weight + b.x * b_weight,
    a.y * a_weight + b.y * b_weight,
    a_weight + b_weight,
  ) == stretch.offset_of(a.x, a.y, 1) * a_weight + stretch.offset_of(b.x, b.y, 1) * b_weight
}

proof fn meets_beside(stretch: Stretch, target: Rectangle, x: Int, y: Int, scale: Int) {
  require stretch.is_in_line_with(target), target.has_scaled(x, y, scale)
  require approaches(stretch.from, stretch.to, target), approaches(stretch.to, stretch.from, target)
  require stretch.offset_of(x, y, scale) == stretch.smallest_offset(target) * scale
  claim any meeting: Meeting { stretch.meets(target, meeting) }

  (line, whole) = (step(stretch.from, stretch.to), scaled_step(stretch.from, x, y, scale))

  // The point is past the start in both directions, so it's between the ends.
  is_past_the_start(stretch, target, x, y, scale)
  is_past_the_start(stretch.reversed(), target, x, y, scale)
  prove dot(whole, line) < dot(line, line) * scale
  in_line_by_offset(stretch, target)
  foot_is_a_meeting(stretch, target, x, y, scale, stretch.smallest_offset(target))
}

proof fn is_past_the_start(stretch: Stretch, target: Rectangle, x: Int, y: Int, scale: Int) {
  require target.has_scaled(x, y, scale), approaches(stretch.from, stretch.to, target)
  require stretch.offset_of(x, y, scale) == stretch.smallest_offset(target) * scale
  claim dot(scaled_step(stretch.from, x, y, scale), step(stretch.from, stretch.to)) > 0

  nearest = target.nearest_to(stretch.from)
  nothing_is_nearer(target, stretch.from, x, y, scale)
  offsets_are_bounds(stretch, target, nearest.x, nearest.y, 1)
  less_aside_is_farther_on(
    step(stretch.from, stretch.to),
    step(stretch.from, nearest),
    scaled_step(stretch.from, x, y, scale),
    stretch.smallest_offset(target),
    scale,
  )
}

proof fn less_aside_is_farther_on(
  line: Vector,
  near: Vector,
  whole: Vector,
  offset: Int,
  scale: Int,
) {
  require scale > 0, dot(near, line) > 0, dot(near, near) * scale <= dot(near, whole)
  require cross(line, whole) == offset * scale
  require 0 <= offset <= cross(line, near) or cross(line, near) <= offset <= 0
  claim dot(whole, line) > 0

  pythagoras(line, near, whole)
  multiply_both_sides(
    dot(near, near) * dot(line, line),
    dot(near, line) * dot(near, line) + cross(line, near) * cross(line, near),
    scale,
  )
}

// The foot of the perpendicular from a point is the nearest that the line comes to it.
proof fn foot_is_a_meeting(
  stretch: Stretch,
  target: Rectangle,
  x: Int,
  y: Int,
  scale: Int,
  offset: Int,
) {
  spec line = step(stretch.from, stretch.to)
  spec whole = scaled_step(stretch.from, x, y, scale)

  require target.has_scaled(x, y, scale), 0 < dot(whole, line) < dot(line, line) * scale
  require cross(line, whole) == offset * scale
  require offset.power(2) <= stretch.radius.power(2) * dot(line, line)

  claim any meeting: Meeting { stretch.meets(target, meeting) }

  size = dot(line, line)
  meeting = Meeting { x: x * size, y: y * size, along: dot(whole, line), scale: scale * size }
  rest =
    rest_of(scaled_step(stretch.from, meeting.x, meeting.y, meeting.scale), line, meeting.along)
  square_step_is_within(line, rest, cross(line, whole), offset, stretch.radius, scale)
  meeting_as_steps(stretch, target, meeting)
}

proof fn square_step_is_within(
  line: Vector,
  rest: Vector,
  off: Int,
  offset: Int,
  radius: Int,
  scale: Int,
) {
  require off == offset * scale, rest.x == -line.y * off, rest.y == line.x * off
  require offset.power(2) <= radius.power(2) * dot(line, line)
  claim dot(rest, rest) <= (radius * (scale * dot(line, line))).power(2)

  prove dot(rest, rest) == offset.power(2) * (scale * scale * dot(line, line))

  mul_nonnegative(scale * scale, dot(line, line))
  mul_monotonic(offset.power(2), radius.power(2) * dot(line, line), scale * scale * dot(line, line))
}

proof fn offsets_are_bounds(stretch: Stretch, target: Rectangle, x: Int, y: Int, scale: Int) {
  require target.has_scaled(x, y, scale)
  claim stretch.least_offset(target) * scale
    <= stretch.offset_of(x, y, scale)
    <= stretch.greatest_offset(target) * scale

  (line, whole) = (step(stretch.from, stretch.to), scaled_step(stretch.from, x, y, scale))
  (low, high) = (step(stretch.from, target.low), step(stretch.from, target.high))
  multiple_is_between(line.x, low.y, high.y, whole.y, scale)
  multiple_is_between(line.y, low.x, high.x, whole.x, scale)
}

proof fn multiple_is_between(factor: Int, low: Int, high: Int, value: Int, scale: Int) {
  require scale > 0, low * scale <= value <= high * scale
  claim min(factor * low, factor * high) * scale
    <= factor * value
    <= max(factor * low, factor * high) * scale
}

// Seen from any point, the whole of a rectangle is at or beyond its nearest point.
proof fn nothing_is_nearer(target: Rectangle, from: Point, x: Int, y: Int, scale: Int) {
  spec near = step(from, target.nearest_to(from))

  require target.has_scaled(x, y, scale)

  claim dot(near, near) * scale <= dot(near, scaled_step(from, x, y, scale))

  is_no_nearer(near.x, x - from.x * scale, scale)
  is_no_nearer(near.y, y - from.y * scale, scale)
}

proof fn is_no_nearer(near: Int, value: Int, scale: Int) {
  require if near > 0 { near * scale <= value }
  require if near < 0 { near * scale >= value }
  claim near * near * scale <= near * value
}

// A product of two steps is that of their parts along a line, plus that of their parts across it.
proof fn pythagoras(line: Vector, a: Vector, b: Vector) {
  claim dot(a, b) * dot(line, line) == dot(a, line) * dot(b, line) + cross(line, a) * cross(line, b)
}

pub proof fn overlap_grows(stretch: Stretch, inner: Rectangle, outer: Rectangle) {
  require outer.has(inner.low), outer.has(inner.high)
  claim if stretch.overlaps(inner) { stretch.overlaps(outer) }
}

pub proof fn start_is_in_stretch(stretch: Stretch, target: Rectangle) {
  spec start = Stretch { ..stretch, to: stretch.from }

  claim if start.overlaps(target) { stretch.overlaps(target) }

  prove every meeting: Meeting {
    if start.meets(target, meeting) { stretch.meets(target, Meeting { ..meeting, along: 0 }) }
  }
}
