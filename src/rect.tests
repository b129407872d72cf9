test "rectangles grow and join" {
  small = Rect { left: 1, top: 2, width: 3, height: 4 }
  expect small.grown(2) == Rect { left: -1, top: 0, width: 7, height: 8 }
  expect small.union(Rect { left: -5, top: 3, width: 1, height: 9 })
    == Rect { left: -5, top: 2, width: 9, height: 10 }
}
