// Works out the totals of one tile of a weighted sum.

import ./blocks { Block, Shape, Source }
import ./lanes { Lane, Small }
import ./scratch { Scratch }
import ./view { Buffer, Element, Term }
import ./wide { WideSum }

// The operands that a term's input and weight are. Operand 0 is the output.
pub inline fn input_of(term: Size) -> Size { 1 + 2 * term }

pub inline fn weight_of(term: Size) -> Size { 2 + 2 * term }

// A tile of every term. `blocks` and `buffers` are by operand, and `out` is the output's buffer.
pub data Terms { terms: [Term], shape: Shape, blocks: [Block], buffers: [Buffer], out: [u8] }

// Leaves the totals in the scratch space. Every term is read before any answer is written.
pub fn Terms.work_out(self, edit scratch: Scratch) {
  edit totals = scratch.totals
  totals.format = if @terms[0].input.view.element.is_float { :plain(:f64) } else { :wide }
  totals.room.make(@shape.count() * totals.format.size())
  if totals.format is :wide {
    @one_by_one<i128>(edit totals.room.bytes(), place => @wide_total(place))
  } else {
    @one_by_one<F64>(edit totals.room.bytes(), place => @float_total(place))
  }
}

// One position of a tile.
data Place { plane: Int, row: Int, column: Int }

inline fn Terms.one_by_one<S: Lane>(self, edit totals: [u8], total_at: fn(Place) -> S) {
  var at = 0
  for plane in 0..@shape.planes {
    for row in 0..@shape.rows {
      for column in 0..@shape.columns {
        total_at(Place { plane, row, column }).store(edit totals, at)
        at += S.size
      }
    }
  }
}

fn Terms.float_total(self, place: Place) -> F64 {
  // Adding to -0.0 changes no number, and subtracting from it negates any.
  var total = -0.0
  for i, term in @terms {
    var value = @number<F64>(input_of(i), term.input.view.element, place)
    if term.weight is some(weight) {
      value *= @number<F64>(weight_of(i), weight.view.element, place)
    }

    total = if term.sign is :plus { total + value } else { total - value }
  }

  total
}

fn Terms.wide_total(self, place: Place) -> i128 {
  var total = WideSum.new()
  for i, term in @terms {
    input = @number<i128>(input_of(i), term.input.view.element, place)
    weight = if term.weight is some(given) {
      @number<i128>(weight_of(i), given.view.element, place)
    } else {
      1
    }

    total.take_in(term.sign is :minus, input, weight)
  }

  total.narrowed()
}

// An operand's element at one place. An S has to hold every value of its type.
inline fn Terms.number<S: Lane>(self, operand: Size, element: Element, place: Place) -> S {
  (bytes, block) = (@buffers[operand].bytes(@out), @blocks[operand])
  at = block.start + place.plane * block.plane + place.row * block.row + place.column * block.column
  match element {
    :i8 => Small<i8>.load(bytes, at).convert<S>().value
    :i16 => Small<i16>.load(bytes, at).convert<S>().value
    :i32 => Small<i32>.load(bytes, at).convert<S>().value
    :i64 => Int.load(bytes, at).convert<S>().value
    :u8 => Small<u8>.load(bytes, at).convert<S>().value
    :u16 => Small<u16>.load(bytes, at).convert<S>().value
    :u32 => Small<u32>.load(bytes, at).convert<S>().value
    :u64 => u64.load(bytes, at).convert<S>().value
    :f32 => F32.load(bytes, at).convert<S>().value
    :f64 => F64.load(bytes, at).convert<S>().value
  }
}
