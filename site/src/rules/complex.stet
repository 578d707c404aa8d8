// Whole complex numbers. Multiplying by one turns and resizes.

pub data Complex { x: Int, y: Int }

pub fn Complex.times(self, other: Complex) -> Complex {
  Complex { x: @x * other.x - @y * other.y, y: @x * other.y + @y * other.x }
}

pub fn Complex.is_zero(self) -> Bool { @x == 0 and @y == 0 }

// This is none unless the division is exact.
pub fn Complex.over(self, other: Complex) -> Complex? {
  size = other.x * other.x + other.y * other.y
  if size == 0 { return none }
  (x, y) = (@x * other.x + @y * other.y, @y * other.x - @x * other.y)
  quotient = Complex { x: x / size, y: y / size }
  if quotient.times(other) == self { quotient } else { none }
}

// Nothing on the paper or the seabed is larger, and products of these fit an Int.
pub spec fn is_modest(number: Complex) -> Bool {
  number.x.abs() <= 100_000 and number.y.abs() <= 100_000
}

pub proof fn dividing_undoes_multiplying(one: Complex, other: Complex) {
  require is_modest(one) and is_modest(other) and not other.is_zero()
  claim one.times(other).over(other) == one
}

// If a : b = c : d and c : d = e : f, then a : b = e : f.
pub proof fn ratios_carry_over(
  a: Complex,
  b: Complex,
  c: Complex,
  d: Complex,
  e: Complex,
  f: Complex,
) {
  require is_modest(a)
    and is_modest(b)
    and is_modest(c)
    and is_modest(d)
    and is_modest(e)
    and is_modest(f)
  require a.times(d) == b.times(c) and c.times(f) == d.times(e) and not d.is_zero()
  claim a.times(f) == b.times(e)

  (left, right) = (a.times(f), b.times(e))
  (x, y) = (left.x - right.x, left.y - right.y)
  only_zero_gives_zero(x, y, d.x, d.y)
}

proof fn only_zero_gives_zero(x: Int, y: Int, u: Int, v: Int) {
  require x * u - y * v == 0 and x * v + y * u == 0 and (u != 0 or v != 0)
  claim x == 0 and y == 0
}
