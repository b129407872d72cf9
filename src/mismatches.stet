// Counts the pixels that are ink on just one of two sheets, a word at a time, at many offsets.
//
// That includes ink that has slid off the other sheet, so nothing is gained by pushing a change
// over the edge. Wherever the moving sheet lies, the other has as many unmatched pixels as it does,
// plus the difference in their ink. So only the moving sheet's inked tiles have to be looked at.
import parallel
import ./rect { Offset }
import ./sheet { Sheet }
import ./tile { Edge }
import ./windows { Batch, batch_size }

// The moving sheet is counted in stripes, of at least a few bands each.
const most_stripes = 64
const least_bands_per_stripe = 8

// The counts are exact for the `wanted` best offsets, and any that tie with the last of them. An
// offset is given up once it can't be one of those, so its count may be low, but is above theirs.
pub fn count(moving: Sheet, fixed: Sheet, offsets: [Offset], wanted: Size) -> List<Int> {
  require wanted > 0

  clusters = clusters_of(offsets)
  stripes = scattered_stripes(moving.band_count())
  var tallies = List.filled(offsets.size, Tally { goal: stripes.size.ceil_div(8) })
  while tallies.any(tally => tally.done < tally.goal) {
    advance(moving, fixed, clusters, stripes, edit tallies)
    set_goals(stripes.size, wanted, edit tallies)
  }

  tallies.map(tally => 2 * tally.unmatched + fixed.ink - moving.ink)
}

// How much of the moving sheet's ink an offset leaves unmatched in the first `done` stripes, and
// how many stripes are to be done next time.
data Tally { unmatched: Int = 0, done: Int = 0, goal: Int }

// Returns the first band of each stripe and the one after its last. Any few stripes from the start
// of the list are spread over the sheet, so they give a fair guess at the whole.
fn scattered_stripes(bands: Size) -> List<(Size, Size)> {
  count = min(bands.ceil_div(least_bands_per_stripe), most_stripes)
  order = List.filled_by(count, i => i).sorted_by(i => u32(i + 1) *% 0x9e37_79b9)
  order.map(i => (i * bands / count, (i + 1) * bands / count))
}

// Guesses the final count that an offset has to beat, and how far each one must go to exceed it. A
// bad guess only costs time, since no goal moves just when the best are done and the rest are over.
fn set_goals(stripes: Size, wanted: Size, edit tallies: [Tally]) {
  guesses = tallies.map(tally => tally.unmatched * stripes / tally.done).sorted()
  limit = guesses[min(wanted, guesses.size) - 1]
  for edit tally in tallies {
    if tally.unmatched > limit { continue }
    needed = if tally.unmatched == 0 { stripes } else { tally.done * limit / tally.unmatched }
    tally.goal = min(needed + needed / 8 + 1, stripes)
  }
}

// Brings every tally up to its goal, on all cores.
fn advance(
  moving: Sheet,
  fixed: Sheet,
  clusters: [Cluster],
  stripes: [(Size, Size)],
  edit tallies: [Tally],
) {
  var jobs = List<(Int, Int)>()
  for stripe in 0..stripes.size {
    for i, cluster in clusters {
      if cluster.members.any(member => tallies[member.index].needs(stripe)) {
        jobs.push((stripe, i))
      }
    }
  }

  found = parallel.map(jobs, ((stripe, i)) => {
    members = clusters[i].members.filter(member => tallies[member.index].needs(stripe))
    (first, end) = stripes[stripe]
    var totals = members.map(member => (member.index, 0)), scratch = Scratch {}
    windows.each_batch(moving, first, end, fixed, clusters[i].corner, (_, batch) => {
      add_unmatched(batch, members, edit scratch, edit totals)
    })

    totals
  })

  for totals in found {
    for (index, unmatched) in totals { tallies[index].unmatched += unmatched }
  }

  for edit tally in tallies { tally.done = tally.goal }
}

fn Tally.needs(self, stripe: Int) -> Bool { @done <= stripe < @goal }

// Offsets that are close enough to share windows, by rows from the top.
data Cluster { corner: Offset, members: List<Member> }

// An offset's place in the list that was given, and how far it is from its cluster's corner.
data Member { index: Int, x: Edge, y: Edge }

fn clusters_of(offsets: [Offset]) -> List<Cluster> {
  var clusters = List<Cluster>()
  for column in close_groups(List.filled_by(offsets.size, i => i), i => offsets[i].x) {
    for group in close_groups(column, i => offsets[i].y) {
      corner = Offset { x: offsets[column[0]].x, y: offsets[group[0]].y }
      members = group.map(index => {
        Member { index, x: offsets[index].x - corner.x, y: offsets[index].y - corner.y }
      })

      clusters.push(Cluster { corner, members })
    }
  }

  clusters
}

// Sorts items by a key, and groups those that are within a tile's side of the group's first.
fn close_groups(take items: List<Int>, key: fn(Int) -> Int) -> List<List<Int>> {
  items.sort_by_int(key)
  var groups = List<List<Int>>()
  for item in items {
    if edit groups.last() is some(group) and key(item) - key(group[0]) <= tile.side {
      group.push(item)
    } else {
      groups.push([item])
    }
  }

  groups
}

// These words are kept as bytes, since AVX2 can only count a vector's bits in lanes of that size.
type Rows = [u8; 8 * batch_size]

data Scratch {
  turned: [Rows; 9] = [[0; 8 * batch_size]; 9],
  left: Rows = [0; 8 * batch_size],
  right: Rows = [0; 8 * batch_size],
}

// A tile that's `x` pixels into its window has its left part on the window's left half, and the
// rest on the right half. If its rows are rotated by `x`, each pixel is in the column that it meets
// there. So the tiles are rotated once for each x, and the windows moved once for each y.
simd fn add_unmatched(
  batch: Batch,
  members: [Member],
  edit scratch: Scratch,
  edit totals: [(Int, Int)],
) {
  blocks = batch.size.ceil_div(64)
  var is_turned = [false; 9]
  for i, member in members {
    (x, y) = (member.x, member.y)
    if not replace(edit is_turned[x], true) {
      for k in 0..64 * blocks {
        scratch.turned[x].store_le64(
          8 * k,
          tile.across(batch.tiles[k], batch.tiles[k], tile.side - x),
        )
      }
    }

    if i == 0 or y != members[i - 1].y {
      for k in 0..64 * blocks {
        scratch.left.store_le64(8 * k, tile.down(batch.top_left[k], batch.bottom_left[k], y))
        scratch.right.store_le64(8 * k, tile.down(batch.top_right[k], batch.bottom_right[k], y))
      }
    }

    totals[i].1 += count_unmet(scratch, x, blocks)
  }
}

// Counts the turned tiles' pixels that meet no ink, in blocks of 64 tiles.
inline fn count_unmet(scratch: Scratch, x: Edge, blocks: Int) -> Int {
  on_left = u8(0xff >> x)
  var lanes = [u16(0); 32]
  for block in 0..blocks {
    var counts = [u8(0); 64]
    for group in 0..8 {
      at = 512 * block + 64 * group
      for k in 0..64 {
        (left, right) = (scratch.left[at + k], scratch.right[at + k])
        met = ((left ^ right) & on_left) ^ right
        counts[k] += u8((scratch.turned[x][at + k] & ~met).count_ones())
      }
    }

    for k in 0..32 { lanes[k] += u16(counts[2 * k]) + counts[2 * k + 1] }
  }

  var total: u16 = 0
  for k in 0..32 { total += lanes[k] }
  total
}
