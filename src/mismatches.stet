// Counts the pixels that are ink on just one of two sheets, a word at a time, at many offsets.
//
// That includes ink that has slid off the other sheet, so nothing is gained by pushing a change
// over the edge. It's all the ink less twice the ink that the sheets share, so only the moving
// sheet's inked tiles have to be looked at.
import parallel
import ./rect { Offset }
import ./sheet { Sheet }
import ./tile { Edge }
import ./windows { Batch, Lanes, batch_size }

pub fn count(moving: Sheet, fixed: Sheet, offsets: [Offset]) -> List<Int> {
  clusters = clusters_of(offsets)
  parts = sheet.part_count(moving.bounds.height)
  shared_ink = parallel.filled_by(clusters.size * parts, job => {
    count_shared(moving, job % parts, fixed, clusters[job / parts])
  })

  var counts = List.filled(offsets.size, moving.ink + fixed.ink)
  for job, totals in shared_ink {
    for i, member in clusters[job / parts].members { counts[member.index] -= 2 * totals[i] }
  }

  counts
}

// Offsets that are close enough to share windows, by rows from the top.
data Cluster { corner: Offset, members: List<Member> }

// An offset's place in the list that was given, and how far it is from its cluster's corner.
data Member { index: Int, x: Edge, y: Edge }

fn clusters_of(offsets: [Offset]) -> List<Cluster> {
  var clusters = List<Cluster>()
  for column in close_groups(List.filled_by(offsets.size, i => i), i => offsets[i].x) {
    for group in close_groups(column, i => offsets[i].y) {
      corner = Offset { x: offsets[column[0]].x, y: offsets[group[0]].y }
      members = group.map(index => {
        Member { index, x: offsets[index].x - corner.x, y: offsets[index].y - corner.y }
      })

      clusters.push(Cluster { corner, members })
    }
  }

  clusters
}

// Sorts items by a key, and groups those that are within a tile's side of the group's first.
fn close_groups(take items: List<Int>, key: fn(Int) -> Int) -> List<List<Int>> {
  items.sort_by_int(key)
  var groups = List<List<Int>>()
  for item in items {
    if edit groups.last() is some(group) and key(item) - key(group[0]) <= tile.side {
      group.push(item)
    } else {
      groups.push([item])
    }
  }

  groups
}

// Counts the shared ink in one part of the moving sheet, for each member of a cluster.
fn count_shared(moving: Sheet, part: Size, fixed: Sheet, cluster: Cluster) -> List<Int> {
  (first, end) = sheet.bands_of_part(part, moving.bounds.height)
  var totals = List.filled(cluster.members.size, 0), scratch = Scratch {}
  windows.each_batch(moving, first, end, fixed, cluster.corner, batch => {
    add_shared(batch, cluster.members, edit scratch, edit totals)
  })

  totals
}

data Scratch {
  turned: [Lanes; 9] = [[0; batch_size]; 9],
  left: Lanes = [0; batch_size],
  right: Lanes = [0; batch_size],
}

// A tile that's `x` pixels into its window has its left part on the window's left half, and the
// rest on the right half. If its rows are rotated by `x`, each pixel is in the column that it meets
// there. So the tiles are rotated once for each x, and the windows moved once for each y.
simd fn add_shared(batch: Batch, members: [Member], edit scratch: Scratch, edit totals: [Int]) {
  groups = batch.size.ceil_div(32)
  var is_turned = [false; 9]
  for i, member in members {
    (x, y) = (member.x, member.y)
    if not replace(edit is_turned[x], true) {
      for k in 0..32 * groups {
        scratch.turned[x][k] = tile.across(batch.tiles[k], batch.tiles[k], tile.side - x)
      }
    }

    if i == 0 or y != members[i - 1].y {
      for k in 0..32 * groups {
        scratch.left[k] = tile.down(batch.top_left[k], batch.bottom_left[k], y)
        scratch.right[k] = tile.down(batch.top_right[k], batch.bottom_right[k], y)
      }
    }

    mask = tile.columns_from(x)
    var total = 0
    for k in 0..32 * groups {
      total += (scratch.turned[x][k]
        & tile.blend(mask, scratch.left[k], scratch.right[k])).count_ones()
    }

    totals[i] += total
  }
}
