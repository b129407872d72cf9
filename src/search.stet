// Finds the slight turn, stretch and move that line one sheet up with another.
//
// It goes from coarse cells to single pixels. At first, patches cover the sheet and are scored at
// every offset in reach, and each turn and move is rated by the scores that it would give them.
// Then the patches close in on the most detailed spots, and the best few guesses are adjusted. A
// patch on a real change or on dust matches nowhere, so it pulls no guess aside.
import parallel
import ./patch { Patch, Scores, Spot, core }
import ./pose { Pose, Slope }
import ./rect { Rect }
import ./sheet { Sheet }

// These allow 2 degrees and 1% together, whichever of the sheets they're measured from.
const most_skew = 0.037
const most_stretch = 0.0125

// The first cells are large enough for the sheet and the search to span no more than these.
const most_cells_across = 256.0
const most_radius = 40.0

// After the first round, patches are scored this many cells to each side of where a guess has them.
const near_radius = 4

const most_patches = 600

// A grid or a hatch matches at several offsets, and it may take smaller cells to tell them apart.
const kept_guesses = 4
const first_starts = 24

// `nudge` is applied to the moving sheet before the rough pose is. `score` is from all the rounds.
data Guess { nudge: Pose, score: F64 }

// Returns a pose near `rough` that lays `moving` on `fixed`, if there's anything to go by.
pub fn find_pose(moving: Sheet, fixed: Sheet, rough: Pose, max_shift: Size) -> Pose? {
  (width, height) = (F64(moving.bounds.width), F64(moving.bounds.height))
  length = max(width, height)

  // Any further, and the sheets wouldn't touch.
  shift = min(F64(max_shift), max(length, F64(max(fixed.bounds.width, fixed.bounds.height))))
  reach = shift + (most_skew + most_stretch) * length
  var cell = 1.0
  while length > most_cells_across * cell or reach > most_radius * cell { cell *= 2.0 }

  var level = Level(moving, spots_over(moving.bounds, cell), cell)
  if level.patches.is_empty() { return none }

  radius = (reach / cell).to_int_clamped(0, Size.largest()) + near_radius
  first = level.survey(fixed, rough, Guess { nudge: Pose(), score: 0.0 }, radius)
  var guesses = level.best_of(first.improve(first_turns(length / cell), first_starts))
  while level.cell > 1.0 {
    level = Level(moving, level.best_quarters(), level.cell / 2.0)
    if level.patches.is_empty() { return none }
    guesses = level.best_of(guesses.flat_map(guess => {
      level.survey(fixed, rough, guess, near_radius).improve([0.0], kept_guesses)
    }))
  }

  // Scores are truest close to where they were taken, so the winner's are taken again.
  var best = try guesses.first()
  for _ in 0..2 {
    best = level.survey(fixed, rough, best, near_radius).climb(best.nudge)
  }

  if not is_in_reach(best.nudge, width, height, F64(max_shift)) { return none }
  best.nudge.then(rough)
}

// Whether some of the sheet moves by no more than `max_shift` along each axis, to the nearest
// pixel.
fn is_in_reach(nudge: Pose, width: F64, height: F64, max_shift: F64) -> Bool {
  moves = [
    Slope { ..nudge.x, across: nudge.x.across - 1.0 },
    Slope { ..nudge.y, down: nudge.y.down - 1.0 },
  ]

  moves.all(move => {
    (least, most) = move.range(width, height)
    least < max_shift + 0.5 and -most < max_shift + 0.5
  })
}

// Returns turns in radians, each of which moves a sheet's ends about a cell further than the last.
fn first_turns(cells_across: F64) -> List<F64> {
  each_way = (most_skew * cells_across / 2.0).to_int_clamped(0, Size.largest())
  List.filled_by(2 * each_way + 1, i => F64(i - each_way) * 2.0 / cells_across)
}

// Returns spots whose cores cover a sheet.
fn spots_over(sheet: Rect, cell: F64) -> List<Spot> {
  spacing = core * cell.to_int_clamped(1, Size.largest())
  var spots = List<Spot>()
  for top in 0..sheet.height by spacing {
    for left in 0..sheet.width by spacing {
      spots.push(Spot { x: F64(left + spacing / 2), y: F64(top + spacing / 2), detail: 0.0 })
    }
  }

  spots
}

// The moving sheet's patches for one size of cell. None is blank.
data Level { cell: F64, patches: List<Patch> }

fn Level.new(moving: Sheet, spots: [Spot], cell: F64) -> Level {
  var patches = parallel.map(spots, spot => Patch(moving, spot.x, spot.y, cell))
  patches.retain(patch => not patch.quarters().is_empty())
  Level { cell, patches }
}

// Each patch gives its best quarter before any gives a second, so they stay spread over the sheet.
fn Level.best_quarters(self) -> List<Spot> {
  var ranked = List<(Int, Spot)>()
  for patch in @patches {
    for rank, spot in patch.quarters() { ranked.push((rank, spot)) }
  }

  ranked.sort_by(((rank, spot)) => (rank, -spot.detail))
  ranked.first_items(most_patches).map(((_, spot)) => spot)
}

// Keeps the best guesses that differ, with the best first. One that's far behind can't catch up.
fn Level.best_of(self, guesses: [Guess]) -> List<Guess> {
  var kept = List<Guess>()
  for guess in guesses.sorted_by(guess => -guess.score) {
    if kept.size == kept_guesses or kept.any(other => other.score > 2.0 * guess.score) { break }
    if kept.all(other => @tells_apart(guess.nudge, other.nudge)) { kept.push(guess) }
  }

  kept
}

fn Level.tells_apart(self, first: Pose, second: Pose) -> Bool {
  @patches.any(patch => {
    ((x, y), (u, v)) = (first.at(patch.x, patch.y), second.at(patch.x, patch.y))
    (x - u).hypot(y - v) > @cell
  })
}

// Each patch's scores around where a guess has it.
data Survey { level: read Level, guess: Guess, radius: Size, scores: List<Scores> }

fn Level.survey(self, fixed: Sheet, rough: Pose, guess: Guess, radius: Size) -> Survey {
  from self

  back = guess.nudge.then(rough).inverse()
  scores = parallel.map(@patches, patch => patch.compare(fixed, back, radius))
  Survey { level: self, guess, radius, scores }
}

// Returns the mean of the scores that the patches would have with another nudge.
fn Survey.rate(self, nudge: Pose) -> F64 {
  change = nudge.then(@guess.nudge.inverse())
  var total = 0.0
  for i, patch in @level.patches {
    (x, y) = change.at(patch.x, patch.y)
    total += @scores[i].at((x - patch.x) / @level.cell, (y - patch.y) / @level.cell)
  }

  total / F64(@scores.size)
}

// Tries each turn with each move by whole cells, and climbs from the best few peaks.
fn Survey.improve(self, turns: [F64], starts: Size) -> List<Guess> {
  peaks = parallel.map(turns, turn => @peaks(turn)).join([]).sorted_by(peak => -peak.score)
  parallel.map(peaks.first_items(starts), peak => @climb(peak.nudge))
}

// Returns the moves that beat those beside them, after a turn about the patches' middle.
fn Survey.peaks(self, turn: F64) -> List<Guess> {
  (x, y) = @level.middle()
  width = 2 * @radius - 1
  tried = List.filled_by(width * width, i => {
    (right, down) = (F64(i % width - width / 2), F64(i / width - width / 2))
    nudge = adjusted(
      @guess.nudge,
      Pose {
        x: Slope { across: 0.0, down: -turn, start: turn * y + right * @level.cell },
        y: Slope { across: turn, down: 0.0, start: down * @level.cell - turn * x },
      },
      1.0,
    )

    Guess { nudge, score: @rate(nudge) }
  })

  var peaks = List<Guess>()
  for i, guess in tried {
    (column, row) = (i % width, i / width)
    (left, right) = (max(column - 1, 0), min(column + 2, width))
    is_peak = every line in max(row - 1, 0)..min(row + 2, width) {
      tried[line * width..][left..right].all(other => other.score <= guess.score)
    }

    if is_peak and guess.score > 0.0 { peaks.push(guess) }
  }

  peaks
}

// Takes steps that raise the score while there are any, and then smaller ones.
fn Survey.climb(self, start: Pose) -> Guess {
  ways = @level.ways_to_adjust()
  var best = Guess { nudge: start, score: @rate(start) }, step = @level.cell / 2.0
  while step > @level.cell / 200.0 {
    earlier = best.score
    for way in ways {
      for amount in [step, -step] {
        nudge = adjusted(best.nudge, way, amount)
        if not is_slight(nudge) { continue }
        score = @rate(nudge)
        if score > best.score { best = Guess { nudge, score } }
      }
    }

    if best.score < earlier + 1e-6 { step /= 2.0 }
  }

  Guess { ..best, score: @guess.score + best.score }
}

fn is_slight(nudge: Pose) -> Bool {
  max(nudge.x.down.abs(), nudge.y.across.abs()) <= most_skew
    and max((nudge.x.across - 1.0).abs(), (nudge.y.down - 1.0).abs()) <= most_stretch
}

// Adds a multiple of `way`, which says how far each point is to move.
fn adjusted(nudge: Pose, way: Pose, amount: F64) -> Pose {
  Pose { x: nudge.x.plus(way.x, amount), y: nudge.y.plus(way.y, amount) }
}

fn Level.middle(self) -> (F64, F64) {
  count = F64(@patches.size)
  (@patches.sum(patch => patch.x) / count, @patches.sum(patch => patch.y) / count)
}

// Returns a move, a stretch and a shear along each axis. Each moves a typical patch by a pixel.
fn Level.ways_to_adjust(self) -> List<Pose> {
  (x, y) = @middle()
  count = F64(@patches.size)
  width = (@patches.sum(patch => (patch.x - x).powi(2)) / count).sqrt() + @cell
  height = (@patches.sum(patch => (patch.y - y).powi(2)) / count).sqrt() + @cell
  still = Slope { across: 0.0, down: 0.0, start: 0.0 }
  slopes = [
    Slope { ..still, start: 1.0 },
    Slope { ..still, across: 1.0 / width, start: -x / width },
    Slope { ..still, down: 1.0 / height, start: -y / height },
  ]

  slopes.flat_map(slope => [Pose { x: slope, y: still }, Pose { x: still, y: slope }])
}
