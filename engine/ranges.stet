// The numbers that each integer type holds, for claims. These don't use Element's columns, so that
// a slip in those can't hide itself.

import ./view { Element }

pub spec fn is_integer(element: Element) -> Bool { element is not :f32 | :f64 }

pub spec fn lowest(element: Element) -> Int {
  match element {
    :i8 => -128
    :i16 => -32_768
    :i32 => -(1 << 31)
    :i64 => -(1 << 63)
    else => 0
  }
}

pub spec fn highest(element: Element) -> Int {
  match element {
    :i8 => 127
    :i16 => 32_767
    :i32 => (1 << 31) - 1
    :i64 => (1 << 63) - 1
    :u8 => 255
    :u16 => 65_535
    :u32 => (1 << 32) - 1
    else => (1 << 64) - 1
  }
}

pub spec fn holds(element: Element, number: Int) -> Bool {
  lowest(element) <= number <= highest(element)
}

// Whether the integer type `to` holds every sum of up to `count` elements of `from`.
pub spec fn holds_all(to: Element, from: Element, count: Int) -> Bool {
  is_integer(from) and holds(to, count * lowest(from)) and holds(to, count * highest(from))
}

// That covers the whole sum, and each sum of some of its terms that a loop makes on the way.
pub proof fn sums_are_held(to: Element, from: Element, count: Int, terms: [Int]) {
  require holds_all(to, from, count), terms.size <= count
  require every term in terms { holds(from, term) }
  claim holds(to, terms.sum())
}
