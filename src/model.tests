// A plain model of rotations for the tests. It uses matrices and reads an order from its name, so
// it shares no arithmetic with the package.
import ./euler { Angles, Order }

pub data Matrix { rows: [[F64; 3]; 3] }

pub const identity = Matrix { rows: [[1.0, 0.0, 0.0], [0.0, 1.0, 0.0], [0.0, 0.0, 1.0]] }

pub fn Matrix.times(self, other: Matrix) -> Matrix {
  var rows = [[0.0; 3]; 3]
  for i in 0..3 {
    for j in 0..3 {
      for k in 0..3 { rows[i][j] += @rows[i][k] * other.rows[k][j] }
    }
  }

  Matrix { rows }
}

pub fn Matrix.inverse(self) -> Matrix {
  var rows = [[0.0; 3]; 3]
  for i in 0..3 {
    for j in 0..3 { rows[i][j] = @rows[j][i] }
  }

  Matrix { rows }
}

// Returns the size of the turn that takes one rotation to the other.
pub fn Matrix.degrees_from(self, other: Matrix) -> F64 {
  var squares = 0.0
  for i in 0..3 {
    for j in 0..3 { squares += (@rows[i][j] - other.rows[i][j]).powi(2) }
  }

  2.0 * min((squares / 8.0).sqrt(), 1.0).asin().to_degrees()
}

pub fn matrix(angles: Angles, order: Order) -> Matrix {
  var product = identity
  for letter in "{order}".chars {
    degrees = if letter == 'X' { angles.x } else if letter == 'Y' { angles.y } else { angles.z }
    (s, c) = (degrees.to_radians().sin(), degrees.to_radians().cos())
    rows = match letter {
      'X' => [[1.0, 0.0, 0.0], [0.0, c, -s], [0.0, s, c]]
      'Y' => [[c, 0.0, s], [0.0, 1.0, 0.0], [-s, 0.0, c]]
      else => [[c, -s, 0.0], [s, c, 0.0], [0.0, 0.0, 1.0]]
    }

    product = product.times(Matrix { rows })
  }

  product
}

pub fn is_near(a: Angles, b: Angles) -> Bool {
  a.x.is_near(b.x, 1e-9) and a.y.is_near(b.y, 1e-9) and a.z.is_near(b.z, 1e-9)
}
