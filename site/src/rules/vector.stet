// Plane geometry in whole numbers, so that a run is exact, and the same in every browser.

// x points right, and y points up.
pub data Vector { x: Int = 0, y: Int = 0 }

pub fn Vector.plus(self, other: Vector) -> Vector { Vector { x: @x + other.x, y: @y + other.y } }
pub fn Vector.minus(self, other: Vector) -> Vector { Vector { x: @x - other.x, y: @y - other.y } }
pub fn Vector.times(self, factor: Int) -> Vector { Vector { x: @x * factor, y: @y * factor } }
pub fn Vector.length_squared(self) -> Int { @x * @x + @y * @y }

// This is positive if `other` points to the left of this vector, and negative if to the right.
pub fn Vector.cross(self, other: Vector) -> Int { @x * other.y - @y * other.x }

const one = 10_000

type Ratio = Int where -one <= it <= one

// An angle, as its cosine and sine in ten-thousandths. They're rounded toward zero, so that
// rounding can never speed an egg up.
pub type Angle { cos: Ratio, sin: Ratio } where cos * cos + sin * sin <= one * one

// The angle from the x axis to a vector.
pub fn Angle.toward(vector: Vector) -> Angle {
  length = vector.length_squared().isqrt() + 1
  Angle { cos: vector.x * one / length, sin: vector.y * one / length }
}

pub fn Angle.reversed(self) -> Angle { Angle { cos: @cos, sin: -@sin } }

pub fn Vector.turned(self, angle: Angle) -> Vector {
  claim result.length_squared() <= @length_squared()

  x = @x * angle.cos - @y * angle.sin
  y = @x * angle.sin + @y * angle.cos
  prove x * x + y * y == @length_squared() * (angle.cos * angle.cos + angle.sin * angle.sin)
  proof product_grows(@length_squared(), angle.cos * angle.cos + angle.sin * angle.sin, one * one)
  proof rounding_shrinks(x)
  proof rounding_shrinks(y)
  Vector { x: x / one, y: y / one }
}

proof fn product_grows(factor: Int, small: Int, large: Int) {
  require factor >= 0 and small <= large
  claim factor * small <= factor * large
}

proof fn rounding_shrinks(number: Int) {
  claim (number / one) * (number / one) * one * one <= number * number
}
