// Lends a thread one slice of each of 64 rows. A pass of a parallel loop can only edit a chunk of a
// slice that it names, and slices that are edited can't be kept in a list. So each row has a name.

part of sweeps

// The output's buffer is given as a window, and what's before and after it. A stripe has `passes`
// passes of loop 1.
fn Sweep.write_in_stripes(
  self,
  before: [u8],
  edit window: [u8],
  after: [u8],
  passes: Size,
  write: pure fn(edit Scratch, edit [u8], Tile<n>, [Buffer; n]),
) {
  // `stripes_are_lent` needs these.
  proved require is_window(@walk, @buffers, @reaches, before.size, before.size + window.size)
  proved require @is_striped(before.size, before.size + window.size)

  moved = @moved(before, window.size, after)
  (pitch, size) = (@walk.strides[0][0], passes * @walk.strides[0][1])
  in_eight(
    edit window,
    8 * pitch,
    (edit a, edit b, edit c, edit d, edit e, edit f, edit g, edit h) => {
      in_eight(
        edit a,
        pitch,
        (edit a0, edit a1, edit a2, edit a3, edit a4, edit a5, edit a6, edit a7) => {
          in_eight(
            edit b,
            pitch,
            (edit b0, edit b1, edit b2, edit b3, edit b4, edit b5, edit b6, edit b7) => {
              in_eight(
                edit c,
                pitch,
                (edit c0, edit c1, edit c2, edit c3, edit c4, edit c5, edit c6, edit c7) => {
                  in_eight(
                    edit d,
                    pitch,
                    (edit d0, edit d1, edit d2, edit d3, edit d4, edit d5, edit d6, edit d7) => {
                      in_eight(
                        edit e,
                        pitch,
                        (
                          edit e0,
                          edit e1,
                          edit e2,
                          edit e3,
                          edit e4,
                          edit e5,
                          edit e6,
                          edit e7,
                        ) => {
                          in_eight(
                            edit f,
                            pitch,
                            (
                              edit f0,
                              edit f1,
                              edit f2,
                              edit f3,
                              edit f4,
                              edit f5,
                              edit f6,
                              edit f7,
                            ) => {
                              in_eight(
                                edit g,
                                pitch,
                                (
                                  edit g0,
                                  edit g1,
                                  edit g2,
                                  edit g3,
                                  edit g4,
                                  edit g5,
                                  edit g6,
                                  edit g7,
                                ) => {
                                  in_eight(
                                    edit h,
                                    pitch,
                                    (
                                      edit h0,
                                      edit h1,
                                      edit h2,
                                      edit h3,
                                      edit h4,
                                      edit h5,
                                      edit h6,
                                      edit h7,
                                    ) => {
                                      parallel.each_index(
                                        @walk.lengths[1].ceil_div(passes),
                                        number => {
                                          walk = @stripe(moved, number * passes, passes)
                                          stripe = Sweep { ..self, walk, buffers: moved.buffers }
                                          stripe.write_stripe(write, (row, use) => match row {
                                            0 => use(edit a0.chunk_up_to(number, size))
                                            1 => use(edit a1.chunk_up_to(number, size))
                                            2 => use(edit a2.chunk_up_to(number, size))
                                            3 => use(edit a3.chunk_up_to(number, size))
                                            4 => use(edit a4.chunk_up_to(number, size))
                                            5 => use(edit a5.chunk_up_to(number, size))
                                            6 => use(edit a6.chunk_up_to(number, size))
                                            7 => use(edit a7.chunk_up_to(number, size))
                                            8 => use(edit b0.chunk_up_to(number, size))
                                            9 => use(edit b1.chunk_up_to(number, size))
                                            10 => use(edit b2.chunk_up_to(number, size))
                                            11 => use(edit b3.chunk_up_to(number, size))
                                            12 => use(edit b4.chunk_up_to(number, size))
                                            13 => use(edit b5.chunk_up_to(number, size))
                                            14 => use(edit b6.chunk_up_to(number, size))
                                            15 => use(edit b7.chunk_up_to(number, size))
                                            16 => use(edit c0.chunk_up_to(number, size))
                                            17 => use(edit c1.chunk_up_to(number, size))
                                            18 => use(edit c2.chunk_up_to(number, size))
                                            19 => use(edit c3.chunk_up_to(number, size))
                                            20 => use(edit c4.chunk_up_to(number, size))
                                            21 => use(edit c5.chunk_up_to(number, size))
                                            22 => use(edit c6.chunk_up_to(number, size))
                                            23 => use(edit c7.chunk_up_to(number, size))
                                            24 => use(edit d0.chunk_up_to(number, size))
                                            25 => use(edit d1.chunk_up_to(number, size))
                                            26 => use(edit d2.chunk_up_to(number, size))
                                            27 => use(edit d3.chunk_up_to(number, size))
                                            28 => use(edit d4.chunk_up_to(number, size))
                                            29 => use(edit d5.chunk_up_to(number, size))
                                            30 => use(edit d6.chunk_up_to(number, size))
                                            31 => use(edit d7.chunk_up_to(number, size))
                                            32 => use(edit e0.chunk_up_to(number, size))
                                            33 => use(edit e1.chunk_up_to(number, size))
                                            34 => use(edit e2.chunk_up_to(number, size))
                                            35 => use(edit e3.chunk_up_to(number, size))
                                            36 => use(edit e4.chunk_up_to(number, size))
                                            37 => use(edit e5.chunk_up_to(number, size))
                                            38 => use(edit e6.chunk_up_to(number, size))
                                            39 => use(edit e7.chunk_up_to(number, size))
                                            40 => use(edit f0.chunk_up_to(number, size))
                                            41 => use(edit f1.chunk_up_to(number, size))
                                            42 => use(edit f2.chunk_up_to(number, size))
                                            43 => use(edit f3.chunk_up_to(number, size))
                                            44 => use(edit f4.chunk_up_to(number, size))
                                            45 => use(edit f5.chunk_up_to(number, size))
                                            46 => use(edit f6.chunk_up_to(number, size))
                                            47 => use(edit f7.chunk_up_to(number, size))
                                            48 => use(edit g0.chunk_up_to(number, size))
                                            49 => use(edit g1.chunk_up_to(number, size))
                                            50 => use(edit g2.chunk_up_to(number, size))
                                            51 => use(edit g3.chunk_up_to(number, size))
                                            52 => use(edit g4.chunk_up_to(number, size))
                                            53 => use(edit g5.chunk_up_to(number, size))
                                            54 => use(edit g6.chunk_up_to(number, size))
                                            55 => use(edit g7.chunk_up_to(number, size))
                                            56 => use(edit h0.chunk_up_to(number, size))
                                            57 => use(edit h1.chunk_up_to(number, size))
                                            58 => use(edit h2.chunk_up_to(number, size))
                                            59 => use(edit h3.chunk_up_to(number, size))
                                            60 => use(edit h4.chunk_up_to(number, size))
                                            61 => use(edit h5.chunk_up_to(number, size))
                                            62 => use(edit h6.chunk_up_to(number, size))
                                            63 => use(edit h7.chunk_up_to(number, size))
                                            else => panic("a stripe has up to 64 rows")
                                          })
                                        },
                                      )
                                    },
                                  )
                                },
                              )
                            },
                          )
                        },
                      )
                    },
                  )
                },
              )
            },
          )
        },
      )
    },
  )
}

// Cuts slices of `size` bytes from the front, and a last one that has the rest. Any may be empty.
fn in_eight(
  edit bytes: [u8],
  size: Size,
  use: fn(edit [u8], edit [u8], edit [u8], edit [u8], edit [u8], edit [u8], edit [u8], edit [u8]),
) {
  end = bytes.size
  (a, b, c, d) = (min(size, end), min(2 * size, end), min(3 * size, end), min(4 * size, end))
  (e, f, g) = (min(5 * size, end), min(6 * size, end), min(7 * size, end))
  use(
    edit bytes[..a],
    edit bytes[a..b],
    edit bytes[b..c],
    edit bytes[c..d],
    edit bytes[d..e],
    edit bytes[e..f],
    edit bytes[f..g],
    edit bytes[g..],
  )
}
