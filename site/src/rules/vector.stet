// Plane geometry in whole numbers, so that a run is exact, and the same in every browser.

// x points right, and y points up.
pub data Vector { x: Int = 0, y: Int = 0 }

pub fn Vector.plus(self, other: Vector) -> Vector { Vector { x: @x + other.x, y: @y + other.y } }
pub fn Vector.minus(self, other: Vector) -> Vector { Vector { x: @x - other.x, y: @y - other.y } }
pub fn Vector.times(self, factor: Int) -> Vector { Vector { x: @x * factor, y: @y * factor } }
pub fn Vector.length_squared(self) -> Int { @x * @x + @y * @y }

// This is positive if `other` points to the left of this vector, and negative if to the right.
pub fn Vector.cross(self, other: Vector) -> Int { @x * other.y - @y * other.x }

const one = 10_000

type Ratio = Int where -one <= it <= one

// An angle, as its cosine and sine in ten-thousandths. They're rounded toward zero, so that
// rounding can never speed an egg up.
pub type Angle { cos: Ratio, sin: Ratio } where cos * cos + sin * sin <= one * one

// The angle from the x axis to a vector.
pub fn Angle.toward(vector: Vector) -> Angle {
  length = vector.length_squared().isqrt() + 1
  Angle { cos: vector.x * one / length, sin: vector.y * one / length }
}

pub fn Angle.reversed(self) -> Angle { Angle { cos: @cos, sin: -@sin } }

pub fn Vector.turned(self, angle: Angle) -> Vector {
  claim result.length_squared() <= @length_squared()

  x = @x * angle.cos - @y * angle.sin
  y = @x * angle.sin + @y * angle.cos
  prove x * x + y * y == @length_squared() * (angle.cos * angle.cos + angle.sin * angle.sin)
  proof product_grows(@length_squared(), angle.cos * angle.cos + angle.sin * angle.sin, one * one)
  proof rounding_shrinks(x)
  proof rounding_shrinks(y)
  Vector { x: x / one, y: y / one }
}

// The part of this velocity that's square to a line along `run`, rounded down.
pub fn Vector.speed_across(self, run: Vector) -> Int {
  claim is_speed_across(result, self, run)

  run.cross(self).abs() / (run.length_squared().isqrt() + 1)
}

// Whether `speed` is the part of a velocity that's square to a line along `run`, which is their
// cross product over the run's length, taken to the next whole unit. Rounding may put it out by
// 1 mm/s, plus a ten-thousandth of each of the velocity's two parts.
pub spec fn is_speed_across(speed: Int, velocity: Vector, run: Vector) -> Bool {
  length = run.length_squared().isqrt() + 1
  cross = run.x * velocity.y - run.y * velocity.x
  rounding = 10_000 + velocity.x.abs() + velocity.y.abs()
  speed >= 0 and (speed * length - cross.abs()).abs() * 10_000 <= rounding * length
}

// This one is exact. Both sides are squared, so that there's no root to round.
pub spec fn is_at_most_speed_across(speed: Int, velocity: Vector, run: Vector) -> Bool {
  cross = run.x * velocity.y - run.y * velocity.x
  speed * speed * (run.x * run.x + run.y * run.y) <= cross * cross
}

pub proof fn turning_finds_speed_across(velocity: Vector, run: Vector) {
  require Angle.toward(run) returns _ and velocity.turned(Angle.toward(run).reversed()) returns _
  claim is_speed_across(velocity.turned(Angle.toward(run).reversed()).y.abs(), velocity, run)

  angle = Angle.toward(run)
  length = run.length_squared().isqrt() + 1
  error_scales(angle.cos * length - run.x * one, length, velocity.y)
  error_scales(angle.sin * length - run.y * one, length, velocity.x)
  last_rounding(
    velocity.y * angle.cos - velocity.x * angle.sin,
    run.x * velocity.y - run.y * velocity.x,
    length,
    velocity.x.abs() + velocity.y.abs(),
  )
}

pub proof fn no_more_than_speed_across(speed: Int, velocity: Vector, run: Vector) {
  require velocity.speed_across(run) returns _ and 0 <= speed <= velocity.speed_across(run)
  claim is_at_most_speed_across(speed, velocity, run)

  length = run.length_squared().isqrt() + 1
  quotient_shrinks(speed, run.cross(velocity), length, run.length_squared())
}

proof fn quotient_shrinks(speed: Int, cross: Int, length: Int, square: Int) {
  require length > 0 and square <= length * length and 0 <= speed <= cross.abs() / length
  claim speed * speed * square <= cross * cross

  prove 0 <= speed * length <= cross.abs()
  prove (speed * length) * (speed * length) <= cross * cross
}

proof fn error_scales(error: Int, bound: Int, factor: Int) {
  require -bound <= error <= bound
  claim -bound * factor.abs() <= error * factor <= bound * factor.abs()
}

proof fn last_rounding(scaled: Int, cross: Int, length: Int, error: Int) {
  require length > 0 and -error * length <= scaled * length - cross * one <= error * length
  claim ((scaled / one).abs() * length - cross.abs()).abs() * one <= (one + error) * length
}

proof fn product_grows(factor: Int, small: Int, large: Int) {
  require factor >= 0 and small <= large
  claim factor * small <= factor * large
}

proof fn rounding_shrinks(number: Int) {
  claim (number / one) * (number / one) * one * one <= number * number
}
