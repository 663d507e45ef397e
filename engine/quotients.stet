// Divides one number by another. Testing a pair takes no division and no branch, so that a search
// for one that has no answer can become vector code.

import ./lanes { Lane, Narrow, Small }

pub trait Divisible: Lane {
  // Whether a vector instruction divides these. None does integers.
  const has_vectors: Bool

  // An integer has none over zero. Nor has a signed type's least over -1, since it wouldn't fit.
  has_quotient(self, divisor: Self) -> Bool

  // The pair has to have a quotient. An integer's is rounded toward zero.
  over(self, divisor: Self) -> Self
}

pub Small<T: Narrow> is Divisible {
  has_vectors = false

  fn has_quotient(self, divisor: Small<T>) -> Bool {
    (a, b) = (@number.widened(), divisor.number.widened())
    (b != 0) & ((a != T.low) | (b != -1))
  }

  fn over(self, divisor: Small<T>) -> Small<T> {
    Small { number: T.wrapped(@number.widened() / divisor.number.widened()) }
  }
}

Int is Divisible {
  has_vectors = false

  fn has_quotient(self, divisor: Int) -> Bool {
    (divisor != 0) & ((self != Int.min_value()) | (divisor != -1))
  }

  fn over(self, divisor: Int) -> Int { self / divisor }
}

u64 is Divisible {
  has_vectors = false
  fn has_quotient(self, divisor: u64) -> Bool { divisor != 0 }
  fn over(self, divisor: u64) -> u64 { self / divisor }
}

// A float over zero is an infinity or a NaN.
F32 is Divisible {
  has_vectors = true
  fn has_quotient(self, _divisor: F32) -> Bool { true }
  fn over(self, divisor: F32) -> F32 { self / divisor }
}

F64 is Divisible {
  has_vectors = true
  fn has_quotient(self, _divisor: F64) -> Bool { true }
  fn over(self, divisor: F64) -> F64 { self / divisor }
}
