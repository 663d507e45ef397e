//! Compares the built library with a plain model, on drawn views that are large enough for its
//! vector code and its threads. The model reads every input first, and goes a position at a time.
//! Set ROUNDS to draw more than one round of calls.

use simulator::Outcome;
use stet_strided::borrowed::{add, convert, divide, multiply, reduce, weighted_sum};
use stet_strided::borrowed::{BufferRef, InputRef, TermRef, ViewRef};
use stet_strided::Element::{self, *};
use stet_strided::{stet, Problem, Reduction, Sign};

const ELEMENTS: [Element; 10] = [I8, I16, I32, I64, U8, U16, U32, U64, F32, F64];

#[derive(Clone, Copy)]
enum Value {
    Whole(i128),
    Real(f64),
    /// An integer that was divided by zero, which fits nothing.
    OverZero,
}
use Value::{OverZero, Real, Whole};

fn size_of(element: Element) -> usize {
    [1, 2, 4, 8, 1, 2, 4, 8, 4, 8][element as usize]
}

fn decode(element: Element, bytes: &[u8]) -> Value {
    let bits = bytes[..size_of(element)].iter().rev().fold(0, |n, &byte| n << 8 | i128::from(byte));
    let unused = 128 - 8 * size_of(element);
    match element {
        F32 => Real(f32::from_bits(bits as u32).into()),
        F64 => Real(f64::from_bits(bits as u64)),
        I8 | I16 | I32 | I64 => Whole(bits << unused >> unused),
        _ => Whole(bits),
    }
}

/// Writes the value, and returns whether it fits.
fn encode(element: Element, value: Value, bytes: &mut [u8]) -> bool {
    let bits: i128 = match (element, value) {
        (F32, Real(x)) => if x.is_nan() { f32::NAN } else { x as f32 }.to_bits().into(),
        (F64, Real(x)) => if x.is_nan() { f64::NAN } else { x }.to_bits().into(),
        (F32, Whole(n)) => (n as f32).to_bits().into(),
        (F64, Whole(n)) => (n as f64).to_bits().into(),
        (_, Real(x)) => return !x.is_nan() && encode(element, Whole(x as i128), bytes),
        (_, Whole(n)) => n,
        (_, OverZero) => return false,
    };
    bytes[..size_of(element)].copy_from_slice(&bits.to_le_bytes()[..size_of(element)]);
    !matches!(decode(element, bytes), Whole(n) if n != bits)
}

fn apply(how: Reduction, a: Value, b: Value) -> Value {
    match (how, a, b) {
        (Reduction::Sum, Whole(m), Whole(n)) => Whole(m + n),
        (Reduction::Product, Whole(m), Whole(n)) => Whole(m.saturating_mul(n)),
        (Reduction::Min, Whole(m), Whole(n)) => Whole(m.min(n)),
        (Reduction::Max, Whole(m), Whole(n)) => Whole(m.max(n)),
        (Reduction::Sum, Real(x), Real(y)) => Real(x + y),
        (Reduction::Product, Real(x), Real(y)) => Real(x * y),
        (_, Real(x), Real(y)) if x.is_nan() || y.is_nan() => Real(f64::NAN),
        (Reduction::Min, Real(x), Real(y)) => Real(std::cmp::min_by(x, y, f64::total_cmp)),
        (Reduction::Max, Real(x), Real(y)) => Real(std::cmp::max_by(x, y, f64::total_cmp)),
        _ => unreachable!("both are of one kind"),
    }
}

/// `own` is the view's buffer, unless that's the output's.
#[derive(Clone)]
struct Sample {
    element: Element,
    offset: usize,
    shape: Vec<usize>,
    strides: Vec<i64>,
    own: Option<Vec<u8>>,
}

impl Sample {
    fn view(&self) -> ViewRef<'_> {
        let Sample { element, offset, shape, strides, .. } = self;
        ViewRef { element: *element, offset: *offset, shape, strides }
    }

    fn input(&self) -> InputRef<'_> {
        let buffer = self.own.as_deref().map_or(BufferRef::SameAsOutput, BufferRef::Separate);
        InputRef { buffer, view: self.view() }
    }

    fn span(&self) -> std::ops::Range<usize> {
        let reaches = || self.shape.iter().zip(&self.strides).map(|(&n, s)| (n as i64 - 1) * s);
        let below: i64 = reaches().map(|reach| reach.min(0)).sum();
        let above: i64 = reaches().map(|reach| reach.max(0)).sum();
        self.offset - (-below as usize)..self.offset + above as usize + size_of(self.element)
    }

    /// Each element's address in row-major order, with the view stretched to `shape`.
    fn addresses(&self, shape: &[usize]) -> Vec<usize> {
        let mut addresses = vec![self.offset as i64];
        for (axis, &length) in shape.iter().enumerate() {
            let stride = if self.shape[axis] == 1 { 0 } else { self.strides[axis] };
            let line = |at| (0..length as i64).map(move |i| at + i * stride);
            addresses = addresses.into_iter().flat_map(line).collect();
        }
        addresses.into_iter().map(|at| at as usize).collect()
    }

    fn values(&self, buffer: &[u8], shape: &[usize]) -> Vec<Value> {
        let bytes = self.own.as_deref().unwrap_or(buffer);
        self.addresses(shape).iter().map(|&at| decode(self.element, &bytes[at..])).collect()
    }
}

struct Dice(u64);

impl Dice {
    fn below(&mut self, limit: usize) -> usize {
        self.0 = self.0.wrapping_add(0x9e37_79b9_7f4a_7c15);
        let mixed = (self.0 ^ self.0 >> 31).wrapping_mul(0xbf58_476d_1ce4_e5b9);
        (mixed >> 32) as usize % limit
    }

    fn one_of<T: Copy>(&mut self, choices: &[T]) -> T {
        choices[self.below(choices.len())]
    }

    fn shape(&mut self) -> Vec<usize> {
        let mut room = self.one_of(&[100, 100, 3000, 3000, 3000, 20_000, 20_000, 400_000]);
        let mut shape = vec![];
        for _ in 0..self.one_of(&[1, 2, 2, 2, 3, 3, 4, 6]) {
            let length = self.one_of(&[1, 2, 3, 4, 5, 8, 16, 21, 64, 67, 130, 1000, 400_000]);
            shape.insert(self.below(shape.len() + 1), length.min(room));
            room /= length.min(room);
        }
        shape
    }

    /// A dense array that may be padded, sliced, reversed and transposed.
    fn array(&mut self, element: Element, shape: &[usize]) -> Sample {
        let size = size_of(element);
        let mut axes: Vec<usize> = (0..shape.len()).rev().collect();
        if self.below(3) == 0 {
            (1..axes.len()).for_each(|i| axes.swap(i, self.below(i + 1)));
        }

        let mut offset = size * self.below(4) + usize::from(self.below(12) == 0);
        let (mut strides, mut width) = (vec![0; shape.len()], size * self.one_of(&[1, 1, 1, 1, 2]));
        for axis in axes {
            strides[axis] = width as i64 * self.one_of(&[1, 1, 1, -1]);
            offset += if strides[axis] < 0 { (shape[axis] - 1) * width } else { 0 };
            width = width * shape[axis] + size * self.one_of(&[0, 0, 0, 1, 4]);
        }
        Sample { element, offset, shape: shape.to_vec(), strides, own: None }
    }

    /// Small numbers, and in some buffers a few that are likely to overflow.
    fn bytes(&mut self, element: Element, size: usize) -> Vec<u8> {
        let mut bytes = vec![0; size.next_multiple_of(size_of(element))];
        let (low, count) = self.one_of(&[(0, 11), (0, 11), (-5, 11), (-1, 3)]);
        for item in bytes.chunks_mut(size_of(element)) {
            let n = low + self.below(count) as i128;
            let is_real = matches!(element, F32 | F64);
            let value = if is_real { Real(n as f64 / 7.0) } else { Whole(n) };
            _ = encode(element, value, item) || encode(element, Whole(-n), item);
        }
        for _ in 0..self.one_of(&[0, 0, 1, 5]) {
            let at = self.below(bytes.len() / size_of(element)) * size_of(element);
            let large = Whole(1 << (8 * size_of(element) - 1 - self.below(2)));
            let value = self.one_of(&[large, large, Real(f64::NAN), Real(-0.0)]);
            encode(element, value, &mut bytes[at..]);
        }
        bytes
    }

    /// Gives an input its own buffer, or leaves it in the output's, perhaps past the output's end.
    fn house(&mut self, mut input: Sample, output: &Sample) -> Sample {
        match self.below(6) {
            0 => {}
            1 => input.offset += output.span().end.next_multiple_of(8),
            _ => input.own = Some(self.bytes(input.element, input.span().end)),
        }
        input
    }

    /// An input that stretches to the output's shape. It's often the output, or a shift of it.
    fn operand(&mut self, element: Element, output: &Sample) -> Sample {
        let mut like = Sample { element, ..output.clone() };
        let stretched: Vec<_> = like.shape.iter().map(|&n| self.one_of(&[1, n])).collect();
        let input = match self.below(8) {
            0 => return like,
            1 => {
                like.offset += size_of(element) * self.one_of(&[1, 3, 100]);
                like.shape = self.one_of(&[&like.shape, &like.shape, &stretched]).clone();
                return like;
            }
            2 => {
                like.offset -= like.span().start;
                return like;
            }
            3 => like,
            4 | 5 => self.array(element, &stretched),
            _ => self.array(element, &output.shape),
        };
        self.house(input, output)
    }

    fn buffer(&mut self, output: &Sample, inputs: &[&Sample]) -> Vec<u8> {
        let shared = inputs.iter().copied().filter(|input| input.own.is_none());
        let end = shared.chain([output]).map(|sample| sample.span().end).max().unwrap();
        self.bytes(inputs[0].element, end)
    }
}

/// README.md's rule for which overlaps are accepted.
fn is_accepted(output: &Sample, inputs: &[&Sample]) -> bool {
    let (size, mut starts) = (size_of(output.element), output.addresses(&output.shape));
    starts.sort_unstable();
    let Some(gap) = starts.windows(2).map(|pair| pair[1] - pair[0] - size).min() else {
        return true;
    };

    let mut is_written = vec![false; output.span().end];
    starts.iter().for_each(|&at| is_written[at..at + size].fill(true));
    let (mut is_ever_behind, mut is_ever_ahead) = (false, false);
    for input in inputs.iter().filter(|input| input.own.is_none()) {
        // Either the input is stretched, or it's reduced and the output is.
        let shape: Vec<_> =
            input.shape.iter().zip(&output.shape).map(|(&m, &n)| m.max(n)).collect();
        let (reads, in_size) = (input.addresses(&shape), size_of(input.element));
        if reads.iter().any(|&at| (at..at + in_size).any(|i| is_written.get(i) == Some(&true))) {
            for (read, written) in reads.into_iter().zip(output.addresses(&shape)) {
                is_ever_behind |= read + gap < written;
                is_ever_ahead |= read + in_size > written + size + gap;
            }
        }
    }
    !(is_ever_behind && is_ever_ahead)
}

/// How a drawn call ended.
#[derive(Clone, Copy, PartialEq)]
enum Kind {
    Wrote,
    /// It named an overflow or a zero divisor.
    Named,
    Refused,
}

/// How many calls were of each kind.
#[derive(Debug, PartialEq)]
struct Kinds {
    wrote: usize,
    named: usize,
    refused: usize,
}

/// Expects the call to write `answers`, or name the first that doesn't fit, or be refused by the
/// rule for overlaps.
fn compare(
    buffer: &[u8],
    output: &Sample,
    inputs: &[&Sample],
    answers: &[Value],
    call: impl Fn(&mut [u8]) -> Outcome,
) -> Kind {
    let (mut got, mut expected) = (buffer.to_vec(), buffer.to_vec());
    let mut places = output.addresses(&output.shape).into_iter().zip(answers);
    let unfit = places.position(|(at, &value)| !encode(output.element, value, &mut expected[at..]));
    let views: Vec<_> = inputs.iter().map(|input| (input.own.is_some(), input.view())).collect();
    let case = format!("{:?} from {views:?}", output.view());

    // One thread does just what several do, in 16 KB of the heap.
    let mut alone = buffer.to_vec();
    let lone_outcome = stet::Limits::new().memory(1 << 14).loop_threads(1).run(|| call(&mut alone));
    let outcome = call(&mut got);
    assert_eq!(format!("{lone_outcome:?}"), format!("{outcome:?}"), "{case}");
    assert!(alone == got, "{case}");

    let (kind, wanted) = match outcome {
        Ok(()) if unfit.is_none() => (Kind::Wrote, &expected[..]),
        Err(stet::Error::Failed(Problem::Overflow(ref at) | Problem::ZeroDivisor(ref at))) => {
            let index = at.iter().zip(&output.shape).fold(0, |index, (i, n)| index * n + i);
            assert_eq!(Some(index), unfit, "{case}");
            let is_zero = matches!(outcome, Err(stet::Error::Failed(Problem::ZeroDivisor(_))));
            assert_eq!(is_zero, matches!(answers[index], OverZero), "{case}");
            (Kind::Named, buffer)
        }
        Err(stet::Error::Failed(Problem::UnsafeOverlap)) => (Kind::Refused, buffer),
        other => panic!("{other:?} for {case}"),
    };
    assert_eq!(kind != Kind::Refused, is_accepted(output, inputs), "{case}");
    assert!(got == wanted, "{case}");
    kind
}

/// Makes 1,000 calls a round, and counts the first round's by kind. The tests pin those counts, to
/// show that each kind is well tried.
fn kinds_of(draw: impl Fn(&mut Dice) -> Kind) -> Kinds {
    let rounds = std::env::var("ROUNDS").map_or(1, |rounds| rounds.parse().expect("a number"));
    let kinds: Vec<Kind> = (0..1000 * rounds).map(|seed| draw(&mut Dice(seed << 32))).collect();
    let count = |kind| kinds[..1000].iter().filter(|&&seen| seen == kind).count();
    Kinds { wrote: count(Kind::Wrote), named: count(Kind::Named), refused: count(Kind::Refused) }
}

#[test]
fn adding_and_multiplying_agree_with_the_model() {
    let kinds = kinds_of(|dice| {
        let (element, shape) = (dice.one_of(&ELEMENTS), dice.shape());
        let how = dice.one_of(&[Reduction::Sum, Reduction::Product]);
        let output = dice.array(element, &shape);
        let (left, right) = (dice.operand(element, &output), dice.operand(element, &output));
        let buffer = dice.buffer(&output, &[&left, &right]);
        let pairs = left.values(&buffer, &shape).into_iter().zip(right.values(&buffer, &shape));
        let answers: Vec<_> = pairs.map(|(a, b)| apply(how, a, b)).collect();
        let call = if how == Reduction::Sum { add } else { multiply };
        compare(&buffer, &output, &[&left, &right], &answers, |bytes| {
            call(bytes, &output.view(), &left.input(), &right.input())
        })
    });
    assert_eq!(kinds, Kinds { wrote: 753, named: 108, refused: 139 });
}

fn quotient(a: Value, b: Value) -> Value {
    match (a, b) {
        (Whole(_), Whole(0)) => OverZero,
        (Whole(m), Whole(n)) => Whole(m / n),
        (Real(x), Real(y)) => Real(x / y),
        _ => unreachable!("both are of one kind"),
    }
}

#[test]
fn dividing_agrees_with_the_model() {
    let kinds = kinds_of(|dice| {
        let other = dice.one_of(&ELEMENTS);
        let (element, shape) = (dice.one_of(&[other, other, other, F32, F64]), dice.shape());
        let output = dice.array(element, &shape);
        let (left, mut right) = (dice.operand(element, &output), dice.operand(element, &output));
        let mut buffer = dice.buffer(&output, &[&left, &right]);

        // A large call would soon stop at a zero, so they're taken out, and a few may be put back.
        let (places, size) = (right.addresses(&right.shape), size_of(element));
        let divisors = right.own.as_mut().unwrap_or(&mut buffer);
        for &at in &places {
            divisors[at] += 3 * u8::from(matches!(decode(element, &divisors[at..]), Whole(0)));
        }
        for _ in 0..dice.one_of(&[0, 0, 0, 0, 1, 3]) {
            divisors[dice.one_of(&places)..][..size].fill(0);
        }

        let pairs = left.values(&buffer, &shape).into_iter().zip(right.values(&buffer, &shape));
        let answers: Vec<_> = pairs.map(|(a, b)| quotient(a, b)).collect();
        compare(&buffer, &output, &[&left, &right], &answers, |bytes| {
            divide(bytes, &output.view(), &left.input(), &right.input())
        })
    });
    assert_eq!(kinds, Kinds { wrote: 726, named: 134, refused: 140 });
}

#[test]
fn converting_agrees_with_the_model() {
    let kinds = kinds_of(|dice| {
        let (from, other, shape) = (dice.one_of(&ELEMENTS), dice.one_of(&ELEMENTS), dice.shape());
        let to = dice.one_of(&[from, other, other]);
        let output = dice.array(to, &shape);
        let input = dice.operand(from, &output);
        let buffer = dice.buffer(&output, &[&input]);

        // A copy keeps every bit, even of a NaN, so the model copies integers of the same size.
        let as_bits = |sample: &Sample| {
            let element = ELEMENTS[size_of(from).ilog2() as usize];
            Sample { element: if from == to { element } else { sample.element }, ..sample.clone() }
        };
        let answers = as_bits(&input).values(&buffer, &shape);
        compare(&buffer, &as_bits(&output), &[&input], &answers, |bytes| {
            convert(bytes, &output.view(), &input.input())
        })
    });
    assert_eq!(kinds, Kinds { wrote: 744, named: 176, refused: 80 });
}

#[test]
fn reducing_agrees_with_the_model() {
    use Reduction::{Max, Min, Product, Sum};
    let kinds = kinds_of(|dice| {
        let (from, shape) = (dice.one_of(&ELEMENTS), dice.shape());
        let how = dice.one_of(&[Sum, Sum, Sum, Product, Min, Max]);
        let wholes = [I64, I64, dice.one_of(&ELEMENTS[..8]), from];
        let to = dice.one_of(if matches!(from, F32 | F64) { &ELEMENTS[8..] } else { &wholes });
        let axes: Vec<usize> = (0..shape.len()).filter(|_| dice.below(2) == 0).collect();
        let mut kept = shape.clone();
        axes.iter().for_each(|&axis| kept[axis] = 1);
        let (output, array) = (dice.array(to, &kept), dice.array(from, &shape));
        let input = dice.house(array, &output);
        let buffer = dice.buffer(&output, &[&input]);

        let mut totals = vec![None; output.span().end];
        for (at, term) in output.addresses(&shape).into_iter().zip(input.values(&buffer, &shape)) {
            totals[at] = Some(totals[at].map_or(term, |total| apply(how, total, term)));
        }
        let answers: Vec<_> =
            output.addresses(&kept).iter().map(|&at| totals[at].unwrap()).collect();
        compare(&buffer, &output, &[&input], &answers, |bytes| {
            reduce(bytes, &output.view(), &input.input(), how, &axes)
        })
    });
    assert_eq!(kinds, Kinds { wrote: 848, named: 78, refused: 74 });
}

/// An integer total, as a number of times 2^64 and the rest. It has room for any 32 products.
#[derive(Clone, Copy, Default)]
struct Long {
    high: i128,
    low: i128,
}

impl Long {
    fn take_in(&mut self, sign: Sign, input: i128, weight: i128) {
        let size = input.unsigned_abs() * weight.unsigned_abs();
        let way = input.signum() * weight.signum() * if sign == Sign::Plus { 1 } else { -1 };
        self.high += way * (size >> 64) as i128;
        self.low += way * i128::from(size as u64);
    }

    fn value(self) -> Value {
        Whole(self.high.saturating_mul(1 << 64).saturating_add(self.low))
    }
}

/// README.md's rules for a weighted sum, given each term's sign, input and weight at one position.
fn total_of(element: Element, terms: impl Iterator<Item = (Sign, Value, Option<Value>)>) -> Value {
    let (mut whole, mut real) = (Long::default(), None);
    for (sign, input, weight) in terms {
        match (input, weight.map_or(input, |weight| apply(Reduction::Product, input, weight))) {
            (Real(_), Real(value)) => {
                real = Some(match (real, sign) {
                    (None, Sign::Plus) => value,
                    (None, Sign::Minus) => -value,
                    (Some(total), Sign::Plus) => total + value,
                    (Some(total), Sign::Minus) => total - value,
                })
            }
            (Whole(n), _) => {
                whole.take_in(sign, n, if let Some(Whole(w)) = weight { w } else { 1 })
            }
            _ => unreachable!("both are of one kind"),
        }
    }
    match element {
        F32 | F64 => Real(real.unwrap_or(0.0)),
        _ => whole.value(),
    }
}

#[test]
fn weighted_sums_agree_with_the_model() {
    let kinds = kinds_of(|dice| {
        let kin = dice.one_of(&[&ELEMENTS[..8], &ELEMENTS[8..]]);
        let (element, shape) = (dice.one_of(kin), dice.shape());
        let output = dice.array(element, &shape);

        // The terms share a few views, so that some cancel, and a long sum isn't always refused.
        let mut views = vec![];
        for _ in 0..1 + dice.below(4) {
            let other = dice.one_of(kin);
            let own = dice.one_of(&[element, other]);
            views.push(match dice.below(4) {
                0 => {
                    let number = dice.array(own, &vec![1; shape.len()]);
                    dice.house(number, &output)
                }
                _ => dice.operand(own, &output),
            });
        }
        let mut picks = vec![];
        for _ in 0..dice.one_of(&[1, 2, 2, 2, 2, 3, 3, 4, 7, 9, 32]) {
            let (input, weight) = (dice.below(views.len()), dice.below(views.len()));
            let sign = dice.one_of(&[Sign::Plus, Sign::Plus, Sign::Minus]);
            picks.push((sign, input, dice.one_of(&[None, Some(weight)])));
        }

        let is_used = |&k: &usize| picks.iter().any(|pick| pick.1 == k || pick.2 == Some(k));
        let used: Vec<_> = (0..views.len()).filter(is_used).map(|k| &views[k]).collect();
        let buffer = dice.buffer(&output, &views.iter().collect::<Vec<_>>());
        let values: Vec<_> = views.iter().map(|view| view.values(&buffer, &shape)).collect();
        let values = &values;
        let terms_at = |i: usize| {
            picks.iter().map(move |&(sign, a, b)| (sign, values[a][i], b.map(|b| values[b][i])))
        };
        let answers: Vec<_> =
            (0..values[0].len()).map(|i| total_of(element, terms_at(i))).collect();
        let term = |&(sign, a, b): &(Sign, usize, Option<usize>)| TermRef {
            sign,
            input: views[a].input(),
            weight: b.map(|b| views[b].input()),
        };
        let terms: Vec<_> = picks.iter().map(term).collect();
        compare(&buffer, &output, &used, &answers, |bytes| {
            weighted_sum(bytes, &output.view(), &terms)
        })
    });
    assert_eq!(kinds, Kinds { wrote: 669, named: 207, refused: 124 });
}
