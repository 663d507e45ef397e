//! What a Rust program needs to describe its own vectors to the library.

use std::mem::{size_of, size_of_val};
use stet_strided::borrowed::{BufferRef, InputRef, TermRef, ViewRef};
use stet_strided::{stet, Element, Problem, Sign};

/// What each of the library's calls returns.
pub type Outcome = Result<(), stet::Error<Problem>>;

/// A type of number that the library works on.
///
/// # Safety
/// The type must have no padding, and every pattern of bits must be one of its values.
pub unsafe trait Number: Copy {
    const ELEMENT: Element;
}

macro_rules! numbers {
    ($($type:ty => $element:ident),*) => {
        $(unsafe impl Number for $type { const ELEMENT: Element = Element::$element; })*
    };
}

numbers!(i8 => I8, i16 => I16, i32 => I32, i64 => I64, f32 => F32, f64 => F64);
numbers!(u8 => U8, u16 => U16, u32 => U32, u64 => U64);

pub fn bytes<T: Number>(numbers: &[T]) -> &[u8] {
    // SAFETY: this is the same memory for the same lifetime, and a Number has no padding.
    unsafe { std::slice::from_raw_parts(numbers.as_ptr().cast(), size_of_val(numbers)) }
}

pub fn bytes_mut<T: Number>(numbers: &mut [T]) -> &mut [u8] {
    // SAFETY: as in `bytes`, and whatever is written is a valid Number.
    unsafe { std::slice::from_raw_parts_mut(numbers.as_mut_ptr().cast(), size_of_val(numbers)) }
}

/// Owns the shape and the strides that a view borrows.
#[derive(Clone, Debug)]
pub struct Layout {
    element: Element,
    offset: usize,
    shape: Vec<usize>,
    strides: Vec<i64>,
}

impl Layout {
    /// Here the offset and the strides count numbers of type `T`, and not bytes.
    pub fn new<T: Number>(offset: usize, shape: &[usize], strides: &[i64]) -> Self {
        let size = size_of::<T>();
        let in_bytes = |stride: &i64| stride.checked_mul(size as i64).expect("stride too large");
        Layout {
            element: T::ELEMENT,
            offset: offset.checked_mul(size).expect("offset too large"),
            shape: shape.to_vec(),
            strides: strides.iter().map(in_bytes).collect(),
        }
    }

    pub fn view(&self) -> ViewRef<'_> {
        ViewRef {
            element: self.element,
            offset: self.offset,
            shape: &self.shape,
            strides: &self.strides,
        }
    }

    /// An input that has a buffer of its own.
    pub fn of<'a, T: Number>(&'a self, numbers: &'a [T]) -> InputRef<'a> {
        assert_eq!(T::ELEMENT, self.element, "the layout is for another type of number");
        InputRef { buffer: BufferRef::Separate(bytes(numbers)), view: self.view() }
    }

    /// An input that's in the buffer that the call writes.
    pub fn in_place(&self) -> InputRef<'_> {
        InputRef { buffer: BufferRef::SameAsOutput, view: self.view() }
    }
}

/// A term of a weighted sum that's added. The weight is an input, or `None`.
pub fn plus<'a>(input: InputRef<'a>, weight: impl Into<Option<InputRef<'a>>>) -> TermRef<'a> {
    TermRef { sign: Sign::Plus, input, weight: weight.into() }
}

/// The same, for one that's subtracted.
pub fn minus<'a>(input: InputRef<'a>, weight: impl Into<Option<InputRef<'a>>>) -> TermRef<'a> {
    TermRef { sign: Sign::Minus, input, weight: weight.into() }
}

/// `cargo test` runs README.md's examples as this item's.
#[cfg(doctest)]
#[doc = include_str!("../../../README.md")]
struct Readme;
