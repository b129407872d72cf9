// How a part's three lists stand for its bands.
part of band

// Whether `starts` cuts the columns into laps, each of which goes from left to right.
spec fn are_laps(starts: [Size], columns: [u16]) -> Bool {
  starts.size > 0
    and (every lap in 0..starts.size { starts[lap] <= columns.size })
    and (every j in 0..starts.size, i in 0..j { starts[i] <= starts[j] })
    and every lap in 0..starts.size - 1 { rises(columns, starts[lap], starts[lap + 1]) }
}

spec fn rises(columns: [u16], start: Int, end: Int) -> Bool {
  every j in 0..columns.size, i in 0..j {
    if start <= i and j < end { columns[i] < columns[j] }
  }
}

spec fn lap_of(starts: [Size], index: Int) -> Int {
  opaque
  if starts.size == 0 { 0 } else { starts[1..].count(start => start <= index) }
}

spec fn list_of(starts: [Size], columns: [u16], tiles: [u64]) -> [(Int, u64)] {
  (start, end) = (starts.first() else 0, starts.last() else 0)
  if not start <= end <= min(columns.size, tiles.size) { return [] }
  range_list(start, end).map(i => (lap_of(starts, i) * lap_size + columns[i], tiles[i]))
}

proof fn lap_is_found(starts: [Size], index: Int) {
  require every j in 0..starts.size, i in 0..j { starts[i] <= starts[j] }
  require starts.size > 0, starts[0] <= index < starts[starts.size - 1]

  spec lap = lap_of(starts, index)
  claim 0 <= lap < starts.size - 1, starts[lap] <= index < starts[lap + 1]
}

proof fn lap_has_its_tiles(band: Band, lap: Int) {
  require 0 <= lap < band.starts.size - 1

  spec (all, start) = (band.listed(), band.starts[0])
  claim all.size == band.starts[band.starts.size - 1] - start
  claim every i in 0..all.size {
    if band.starts[lap] <= start + i < band.starts[lap + 1] {
      all[i] == (lap * lap_size + band.part.columns[start + i], band.part.tiles[start + i])
    } else {
      not lap * lap_size <= all[i].0 < (lap + 1) * lap_size
    }
  } by {
    lap_is_found(band.starts, start + i)
  }
}

pub proof fn tiles_are_in_order(band: Band) {
  claim band.listed().size == band.end() - band.start()
  claim are_in_order(band.listed(), band.laps() * lap_size)

  spec (all, start) = (band.listed(), band.starts[0])

  prove every j in 0..all.size, i in 0..j { all[i].0 < all[j].0 } by {
    lap_is_found(band.starts, start + i)
  }
}

// Whether the lists are those of a part, and then those of the tiles that have been `added` so far.
spec fn is_filling(
  part: Part,
  starts: [Size],
  columns: [u16],
  tiles: [u64],
  added: [(Int, u64)],
) -> Bool {
  (size, first_lap) = (part.tiles.size, part.starts.size - 1)
  columns.size == size + added.size
    and tiles.size == columns.size
    and starts.size > first_lap
    and (every i in 0..size { columns[i] == part.columns[i] and tiles[i] == part.tiles[i] })
    and (every lap in 0..first_lap + 1 { starts[lap] == part.starts[lap] })
    and (every i in 0..added.size {
      columns[size + i] == added[i].0 % lap_size and tiles[size + i] == added[i].1
    })
    and (every lap in first_lap..starts.size { size <= starts[lap] <= tiles.size })
    and every lap in first_lap..starts.size, i in 0..added.size {
      (size + i < starts[lap]) == (added[i].0 < (lap - first_lap) * lap_size)
    }
}

proof fn filling_keeps_laps(
  part: Part,
  starts: [Size],
  columns: [u16],
  tiles: [u64],
  added: [(Int, u64)],
) {
  require is_filling(part, starts, columns, tiles, added),
    are_in_order(added, part.laps_per_band * lap_size)
  claim are_laps(starts, columns)

  spec (size, first_lap) = (part.tiles.size, part.starts.size - 1)
  prove every j in first_lap..starts.size, i in first_lap..j { starts[i] <= starts[j] } by {
    if starts[j] < tiles.size {
      prove added[starts[j] - size].0 >= (j - first_lap) * lap_size
    }
  }
}

proof fn filling_adds_a_band(before: Part, after: Part, added: [(Int, u64)]) {
  require is_filling(before, after.starts, after.columns, after.tiles, added),
    are_in_order(added, before.laps_per_band * lap_size)
  require after.laps_per_band == before.laps_per_band, after.band_count == before.band_count + 1
  claim after.follows(before), after.listed(before.band_count) == added

  spec (size, starts) = (before.tiles.size, after.starts[before.starts.size - 1..])
  prove every i in 0..added.size { lap_of(starts, size + i) == added[i].0 / lap_size } by {
    lap_is_found(starts, size + i)
  }
}

// Whether these are all the tiles in the columns `0..end` that `inked` chooses, in order.
spec fn are_chosen(tiles: [(Int, u64)], groups: [Group], inked: [u64], end: Int) -> Bool {
  are_in_order(tiles, end)
    and (every i in 0..tiles.size { tiles[i].1 == chosen_tile(groups, inked, tiles[i].0) })
    and every column in 0..end {
      chosen_tile(groups, inked, column) == 0 or any i in 0..tiles.size { tiles[i].0 == column }
    }
}

proof fn chosen_tiles_have_the_ink(tiles: [(Int, u64)], groups: [Group], inked: [u64]) {
  require are_chosen(tiles, groups, inked, 64 * groups.size)
  claim every x in 0..512 * groups.size, y in 0..8 {
    has(tiles, x, y) == tile.is_ink(chosen_tile(groups, inked, x / 8), x % 8, y)
  }
}

pub proof fn one_more_tile(tiles: [(Int, u64)], done: Int) {
  require 0 <= done < tiles.size
  claim every x: Int, y: Int {
    has(tiles[..done + 1], x, y)
      == (has(tiles[..done], x, y) or tile.is_ink(tiles[done].1, x - 8 * tiles[done].0, y))
  }
}

proof fn a_run_has_its_ink(
  all: [(Int, u64)],
  run: [(Int, u64)],
  skipped: Int,
  from: Int,
  to: Int,
  lap: Int,
) {
  require 0 <= skipped <= all.size - run.size
  require every i in 0..run.size { run[i] == (all[skipped + i].0 - from, all[skipped + i].1) }
  require every i in 0..all.size {
    is_among(all[i].0, from, to, lap, lap + 1) == (skipped <= i < skipped + run.size)
  }

  claim every x: Int, y: Int {
    has(run, x, y)
      == (is_among(from + x.floor_div(8), from, to, lap, lap + 1) and has(all, 8 * from + x, y))
  }
}
