// Lends each stripe its slice of every row, and does nothing else. A pass of a parallel loop can
// only edit a chunk of a slice that it names, and slices that are edited can't be kept in a list.
// So each row has a name here.

part of sweeps

// The lists below have an entry for each row.
claim cuts.most_rows == 64

type Row = Int where 0 <= it < cuts.most_rows

// Runs `write_stripe` for each stripe, on all the cores. The window is first cut into bands of
// eight rows, since a call that cuts one slice into 64 takes many minutes to build.
fn Sweep.lend_rows(
  self,
  edit window: [u8],
  stripes: Stripes<n>,
  write: pure fn(edit Scratch, edit [u8], Tile<n>, [Buffer; n]),
) {
  at = eight_cuts(window.size, 8 * stripes.pitch)
  @lend_bands(
    edit window[at[0]..at[1]],
    edit window[at[1]..at[2]],
    edit window[at[2]..at[3]],
    edit window[at[3]..at[4]],
    edit window[at[4]..at[5]],
    edit window[at[5]..at[6]],
    edit window[at[6]..at[7]],
    edit window[at[7]..at[8]],
    stripes,
    write,
  )
}

// The edges of eight runs of `step` bytes, among `size` bytes. Those past the end are empty.
fn eight_cuts(size: Size, step: Size) -> [Size; 9] {
  var at = [Size(0); 9]
  for i in 0..=8 { at[i] = min(i * step, size) }
  at
}

fn Sweep.lend_bands(
  self,
  edit a: [u8],
  edit b: [u8],
  edit c: [u8],
  edit d: [u8],
  edit e: [u8],
  edit f: [u8],
  edit g: [u8],
  edit h: [u8],
  stripes: Stripes<n>,
  write: pure fn(edit Scratch, edit [u8], Tile<n>, [Buffer; n]),
) {
  in_a = eight_cuts(a.size, stripes.pitch)
  in_b = eight_cuts(b.size, stripes.pitch)
  in_c = eight_cuts(c.size, stripes.pitch)
  in_d = eight_cuts(d.size, stripes.pitch)
  in_e = eight_cuts(e.size, stripes.pitch)
  in_f = eight_cuts(f.size, stripes.pitch)
  in_g = eight_cuts(g.size, stripes.pitch)
  in_h = eight_cuts(h.size, stripes.pitch)
  @lend_by_name(
    edit a[in_a[0]..in_a[1]],
    edit a[in_a[1]..in_a[2]],
    edit a[in_a[2]..in_a[3]],
    edit a[in_a[3]..in_a[4]],
    edit a[in_a[4]..in_a[5]],
    edit a[in_a[5]..in_a[6]],
    edit a[in_a[6]..in_a[7]],
    edit a[in_a[7]..in_a[8]],
    edit b[in_b[0]..in_b[1]],
    edit b[in_b[1]..in_b[2]],
    edit b[in_b[2]..in_b[3]],
    edit b[in_b[3]..in_b[4]],
    edit b[in_b[4]..in_b[5]],
    edit b[in_b[5]..in_b[6]],
    edit b[in_b[6]..in_b[7]],
    edit b[in_b[7]..in_b[8]],
    edit c[in_c[0]..in_c[1]],
    edit c[in_c[1]..in_c[2]],
    edit c[in_c[2]..in_c[3]],
    edit c[in_c[3]..in_c[4]],
    edit c[in_c[4]..in_c[5]],
    edit c[in_c[5]..in_c[6]],
    edit c[in_c[6]..in_c[7]],
    edit c[in_c[7]..in_c[8]],
    edit d[in_d[0]..in_d[1]],
    edit d[in_d[1]..in_d[2]],
    edit d[in_d[2]..in_d[3]],
    edit d[in_d[3]..in_d[4]],
    edit d[in_d[4]..in_d[5]],
    edit d[in_d[5]..in_d[6]],
    edit d[in_d[6]..in_d[7]],
    edit d[in_d[7]..in_d[8]],
    edit e[in_e[0]..in_e[1]],
    edit e[in_e[1]..in_e[2]],
    edit e[in_e[2]..in_e[3]],
    edit e[in_e[3]..in_e[4]],
    edit e[in_e[4]..in_e[5]],
    edit e[in_e[5]..in_e[6]],
    edit e[in_e[6]..in_e[7]],
    edit e[in_e[7]..in_e[8]],
    edit f[in_f[0]..in_f[1]],
    edit f[in_f[1]..in_f[2]],
    edit f[in_f[2]..in_f[3]],
    edit f[in_f[3]..in_f[4]],
    edit f[in_f[4]..in_f[5]],
    edit f[in_f[5]..in_f[6]],
    edit f[in_f[6]..in_f[7]],
    edit f[in_f[7]..in_f[8]],
    edit g[in_g[0]..in_g[1]],
    edit g[in_g[1]..in_g[2]],
    edit g[in_g[2]..in_g[3]],
    edit g[in_g[3]..in_g[4]],
    edit g[in_g[4]..in_g[5]],
    edit g[in_g[5]..in_g[6]],
    edit g[in_g[6]..in_g[7]],
    edit g[in_g[7]..in_g[8]],
    edit h[in_h[0]..in_h[1]],
    edit h[in_h[1]..in_h[2]],
    edit h[in_h[2]..in_h[3]],
    edit h[in_h[3]..in_h[4]],
    edit h[in_h[4]..in_h[5]],
    edit h[in_h[5]..in_h[6]],
    edit h[in_h[6]..in_h[7]],
    edit h[in_h[7]..in_h[8]],
    stripes,
    write,
  )
}

// This is `inline` so that the 64 slices are only on the stack once.
inline fn Sweep.lend_by_name(
  self,
  edit row0: [u8],
  edit row1: [u8],
  edit row2: [u8],
  edit row3: [u8],
  edit row4: [u8],
  edit row5: [u8],
  edit row6: [u8],
  edit row7: [u8],
  edit row8: [u8],
  edit row9: [u8],
  edit row10: [u8],
  edit row11: [u8],
  edit row12: [u8],
  edit row13: [u8],
  edit row14: [u8],
  edit row15: [u8],
  edit row16: [u8],
  edit row17: [u8],
  edit row18: [u8],
  edit row19: [u8],
  edit row20: [u8],
  edit row21: [u8],
  edit row22: [u8],
  edit row23: [u8],
  edit row24: [u8],
  edit row25: [u8],
  edit row26: [u8],
  edit row27: [u8],
  edit row28: [u8],
  edit row29: [u8],
  edit row30: [u8],
  edit row31: [u8],
  edit row32: [u8],
  edit row33: [u8],
  edit row34: [u8],
  edit row35: [u8],
  edit row36: [u8],
  edit row37: [u8],
  edit row38: [u8],
  edit row39: [u8],
  edit row40: [u8],
  edit row41: [u8],
  edit row42: [u8],
  edit row43: [u8],
  edit row44: [u8],
  edit row45: [u8],
  edit row46: [u8],
  edit row47: [u8],
  edit row48: [u8],
  edit row49: [u8],
  edit row50: [u8],
  edit row51: [u8],
  edit row52: [u8],
  edit row53: [u8],
  edit row54: [u8],
  edit row55: [u8],
  edit row56: [u8],
  edit row57: [u8],
  edit row58: [u8],
  edit row59: [u8],
  edit row60: [u8],
  edit row61: [u8],
  edit row62: [u8],
  edit row63: [u8],
  stripes: Stripes<n>,
  write: pure fn(edit Scratch, edit [u8], Tile<n>, [Buffer; n]),
) {
  size = stripes.slice_size
  parallel.each_index(
    stripes.count,
    number => @write_stripe(stripes, number, write, (row, use) => match row {
      0 => use(edit row0.chunk_up_to(number, size))
      1 => use(edit row1.chunk_up_to(number, size))
      2 => use(edit row2.chunk_up_to(number, size))
      3 => use(edit row3.chunk_up_to(number, size))
      4 => use(edit row4.chunk_up_to(number, size))
      5 => use(edit row5.chunk_up_to(number, size))
      6 => use(edit row6.chunk_up_to(number, size))
      7 => use(edit row7.chunk_up_to(number, size))
      8 => use(edit row8.chunk_up_to(number, size))
      9 => use(edit row9.chunk_up_to(number, size))
      10 => use(edit row10.chunk_up_to(number, size))
      11 => use(edit row11.chunk_up_to(number, size))
      12 => use(edit row12.chunk_up_to(number, size))
      13 => use(edit row13.chunk_up_to(number, size))
      14 => use(edit row14.chunk_up_to(number, size))
      15 => use(edit row15.chunk_up_to(number, size))
      16 => use(edit row16.chunk_up_to(number, size))
      17 => use(edit row17.chunk_up_to(number, size))
      18 => use(edit row18.chunk_up_to(number, size))
      19 => use(edit row19.chunk_up_to(number, size))
      20 => use(edit row20.chunk_up_to(number, size))
      21 => use(edit row21.chunk_up_to(number, size))
      22 => use(edit row22.chunk_up_to(number, size))
      23 => use(edit row23.chunk_up_to(number, size))
      24 => use(edit row24.chunk_up_to(number, size))
      25 => use(edit row25.chunk_up_to(number, size))
      26 => use(edit row26.chunk_up_to(number, size))
      27 => use(edit row27.chunk_up_to(number, size))
      28 => use(edit row28.chunk_up_to(number, size))
      29 => use(edit row29.chunk_up_to(number, size))
      30 => use(edit row30.chunk_up_to(number, size))
      31 => use(edit row31.chunk_up_to(number, size))
      32 => use(edit row32.chunk_up_to(number, size))
      33 => use(edit row33.chunk_up_to(number, size))
      34 => use(edit row34.chunk_up_to(number, size))
      35 => use(edit row35.chunk_up_to(number, size))
      36 => use(edit row36.chunk_up_to(number, size))
      37 => use(edit row37.chunk_up_to(number, size))
      38 => use(edit row38.chunk_up_to(number, size))
      39 => use(edit row39.chunk_up_to(number, size))
      40 => use(edit row40.chunk_up_to(number, size))
      41 => use(edit row41.chunk_up_to(number, size))
      42 => use(edit row42.chunk_up_to(number, size))
      43 => use(edit row43.chunk_up_to(number, size))
      44 => use(edit row44.chunk_up_to(number, size))
      45 => use(edit row45.chunk_up_to(number, size))
      46 => use(edit row46.chunk_up_to(number, size))
      47 => use(edit row47.chunk_up_to(number, size))
      48 => use(edit row48.chunk_up_to(number, size))
      49 => use(edit row49.chunk_up_to(number, size))
      50 => use(edit row50.chunk_up_to(number, size))
      51 => use(edit row51.chunk_up_to(number, size))
      52 => use(edit row52.chunk_up_to(number, size))
      53 => use(edit row53.chunk_up_to(number, size))
      54 => use(edit row54.chunk_up_to(number, size))
      55 => use(edit row55.chunk_up_to(number, size))
      56 => use(edit row56.chunk_up_to(number, size))
      57 => use(edit row57.chunk_up_to(number, size))
      58 => use(edit row58.chunk_up_to(number, size))
      59 => use(edit row59.chunk_up_to(number, size))
      60 => use(edit row60.chunk_up_to(number, size))
      61 => use(edit row61.chunk_up_to(number, size))
      62 => use(edit row62.chunk_up_to(number, size))
      63 => use(edit row63.chunk_up_to(number, size))
    }),
  )
}
