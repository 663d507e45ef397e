// Searches a sweep for a tile that has an answer that doesn't fit. Nothing is written, so a thread
// needs no slice, and its part can be any run of tiles, whatever loops they lie along.

part of sweeps

// Whether `fits` is true of every tile. It's given buffers that bring their own bytes.
pub fn Sweep.all_fit(
  self,
  out: [u8],
  fits: pure fn(edit Scratch, Tile<n>, [Buffer; n]) -> Bool,
) -> Bool {
  tiling = Tiling.in_any_order(@walk, @most)
  count = tiling.count()
  if not @is_large { return @tiles_fit(out, tiling, 0, count, fits) }

  run = count.ceil_div(@walk.count().ceil_div(@sizes().least))
  parts = count.ceil_div(run)
  parallel.fold(
    parts,
    min(parts, most_verdicts),
    true,
    (edit verdict, number) => {
      first = number * run
      verdict = verdict and @tiles_fit(out, tiling, first, min(run, count - first), fits)
    },
    (edit verdict, take other) => { verdict = verdict and other },
  )
}

// Beyond this many, parts share their verdicts, so that a call's memory doesn't grow with its size.
const most_verdicts = 256

fn Sweep.tiles_fit(
  self,
  out: [u8],
  tiling: Tiling<n, room>,
  first: Int,
  count: Int,
  fits: pure fn(edit Scratch, Tile<n>, [Buffer; n]) -> Bool,
) -> Bool {
  var scratch = Scratch {}
  count.all_below(i => {
    tile = tiling.tile(first + i)
    @fetch(tile, out, 1)
    fits(edit scratch, tile, view.resolved(@buffers, out))
  })
}
