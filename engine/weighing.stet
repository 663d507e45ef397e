// Works out the totals of one tile of a weighted sum.

import ./accumulating { Factor, Pass }
import ./blocks { Block, Shape, Source }
import ./converting { Converter }
import ./exact { stands_for }
import ./conversion_loops { Format }
import ./lanes { Lane, Small }
import ./scratch { Scratch }
import ./tiles { Tile }
import ./totals { begin }
import ./view { Buffer, Element, Term, most_terms }
import ./wide { WideSum }

// The operands that a term's input and weight are. Operand 0 is the output.
pub inline fn input_of(term: Size) -> Size { 1 + 2 * term }

pub inline fn weight_of(term: Size) -> Size { 2 + 2 * term }

// A tile of every term. `blocks` and `buffers` are by operand, and `out` is the output's buffer.
pub data Terms { terms: [Term], shape: Shape, blocks: [Block], buffers: [Buffer], out: [u8] }

pub inline fn Terms.of<n>(terms: [Term], tile: Tile<n>, buffers: [Buffer; n], out: [u8]) -> Terms {
  Terms { terms, shape: tile.shape, blocks: tile.blocks, buffers, out }
}

// Leaves the totals in the scratch space. Every term is read before any answer is written.
pub fn Terms.work_out(self, edit scratch: Scratch) {
  claim never allocates

  total: Element = if @terms[0].input.view.element.is_float { :f64 } else { :i64 }
  if @add_up(total, edit scratch) { return }

  edit totals = scratch.totals
  totals.format = :wide
  totals.room.make(@shape.count() * totals.format.size())
  @add_up_widely(edit totals.room.bytes())
}

// Takes the terms in order, each for the whole tile. Returns false if 64 bits weren't enough.
fn Terms.add_up(self, total: Element, edit scratch: Scratch) -> Bool {
  size = @shape.count() * total.size
  scratch.totals.format = :plain(total)
  scratch.totals.room.make(size)

  // Floats begin as -0.0. Adding to that changes no number, and subtracting from it negates any.
  begin(edit scratch.totals.room.bytes()[..size], :sum, :plain(total))
  for i, term in @terms {
    var weight: Factor? = none
    if term.weight is some(given) {
      factor = @factor(weight_of(i))
      if given.view.element == total {
        weight = factor
      } else {
        block = @widen(edit scratch, factor, given.view.element, total) else return false
        weight = Factor { bytes: scratch.staging.second.room.bytes(), block }
      }
    }

    pass = Pass { shape: @shape, sign: term.sign, input: @factor(input_of(i)), weight }
    if not pass.run(term.input.view.element, edit scratch.totals.room.bytes()[..size]) {
      return false
    }
  }

  true
}

inline fn Terms.factor(self, operand: Size) -> Factor {
  Factor { bytes: @buffers[operand].bytes(@out), block: @blocks[operand] }
}

// Converts weights into the second reader's room, and returns their block there if they all fit.
// Along an axis that they're stretched on, that's only done once.
fn Terms.widen(self, edit scratch: Scratch, weight: Factor, from: Element, to: Element) -> Block? {
  Factor { bytes, block } = weight
  distinct = Shape {
    planes: if block.plane == 0 { 1 } else { @shape.planes },
    rows: if block.row == 0 { 1 } else { @shape.rows },
    columns: if block.column == 0 { 1 } else { @shape.columns },
  }

  // The last weight may have had the same block of another buffer.
  scratch.forget()
  source = Source { buffer: :separate(bytes), block }
  if not Converter { from: :plain(from), to }.set_aside(edit scratch.staging, distinct, source) {
    return none
  }

  packed = distinct.packed(to.size)
  Block {
    plane: if block.plane == 0 { 0 } else { packed.plane },
    row: if block.row == 0 { 0 } else { packed.row },
    column: if block.column == 0 { 0 } else { packed.column },
  }
}

// What a term of floats multiplies its inputs by, sign and all, if that's one number for the whole
// tile. Adding that product gives the same bits as adding or subtracting the term does.
pub fn Terms.scale(self, i: Size) -> F64? {
  var scale = 1.0
  if @terms[i].weight is some(weight) {
    block = @blocks[weight_of(i)]
    if block.column != 0 or not block.repeats_a_row() { return none }
    scale = @number<F64>(weight_of(i), weight.view.element, Place { plane: 0, row: 0, column: 0 })
  }

  if @terms[i].sign is :plus { scale } else { -scale }
}

// One position of a tile.
data Place { plane: Int, row: Int, column: Int }

fn Terms.add_up_widely(self, edit totals: [u8]) {
  var at = 0
  for plane in 0..@shape.planes {
    for row in 0..@shape.rows {
      for column in 0..@shape.columns {
        @wide_total(Place { plane, row, column }).store(edit totals, at)
        at += Format.wide.size()
      }
    }
  }
}

// The true total of the first `count` terms of integers.
spec fn Terms.true_total(self, place: Place, count: Int) -> Int {
  if not (0 < count <= @terms.size) { return 0 }

  (i, term) = (count - 1, @terms[count - 1])
  input = @number<i128>(1 + 2 * i, term.input.view.element, place)
  weight = if term.weight is some(given) {
    @number<i128>(2 + 2 * i, given.view.element, place)
  } else {
    1
  }

  @true_total(place, i) + if term.sign is :plus { input * weight } else { -(input * weight) }
}

fn Terms.wide_total(self, place: Place) -> i128 {
  require @terms.size <= most_terms
  claim stands_for(result, @true_total(place, @terms.size))

  var total = WideSum.new()
  for i, term in @terms {
    invariant total.is_of(i) and total.value() == @true_total(place, i)

    input = @number<i128>(input_of(i), term.input.view.element, place)
    weight = if term.weight is some(given) {
      @number<i128>(weight_of(i), given.view.element, place)
    } else {
      1
    }

    total.take_in(term.sign is :minus, input, weight)
  }

  total.narrowed()
}

// An operand's element at one place. An S has to hold every value of its type.
inline fn Terms.number<S: Lane>(self, operand: Size, element: Element, place: Place) -> S {
  Factor { bytes, block } = @factor(operand)
  at = block.start + place.plane * block.plane + place.row * block.row + place.column * block.column
  match element {
    :i8 => Small<i8>.load(bytes, at).convert<S>().value
    :i16 => Small<i16>.load(bytes, at).convert<S>().value
    :i32 => Small<i32>.load(bytes, at).convert<S>().value
    :i64 => Int.load(bytes, at).convert<S>().value
    :u8 => Small<u8>.load(bytes, at).convert<S>().value
    :u16 => Small<u16>.load(bytes, at).convert<S>().value
    :u32 => Small<u32>.load(bytes, at).convert<S>().value
    :u64 => u64.load(bytes, at).convert<S>().value
    :f32 => F32.load(bytes, at).convert<S>().value
    :f64 => F64.load(bytes, at).convert<S>().value
  }
}
