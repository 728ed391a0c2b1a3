const links = Capacity { server: 150, uplinks: [100, 100, 10, 0] }

// Each file is a warehouse and a size.
fn bottleneck_of(files: [(Size, FileSize)]) -> (Link, Int) {
  flows = files.map(((warehouse, bytes)) => Flow { file: 0, warehouse, bytes })
  found = links.bottleneck(loads_of(flows))
  (found.link, found.intervals())
}

test "the bottleneck is the slowest link, and not the largest file" {
  expect bottleneck_of([(0, 300), (2, 41)]) == (:uplink(2), 5)
}

test "files from one warehouse share its uplink" {
  expect bottleneck_of([(0, 250), (2, 40), (0, 250)]) == (:uplink(0), 5)
}

test "all files share the server's link" {
  expect bottleneck_of([(0, 300), (1, 300)]) == (:server, 4)
}

test "an uplink is blamed if it takes as long as the server's link" {
  expect bottleneck_of([(0, 300), (1, 150)]) == (:uplink(0), 3)
}

test "a link with no capacity never finishes" {
  expect bottleneck_of([(0, 300), (3, 1)]) == (:uplink(3), unending)
}

test "a warehouse's pace is the fraction that the bottleneck sends, rounded either way" {
  slowest = Bottleneck { link: :server, bytes: 250, capacity: 100 }
  expect [250, 50, 6, 1].map(bytes => slowest.pace(bytes, :up)) == [100, 20, 3, 1]
  expect [250, 50, 6, 1].map(bytes => slowest.pace(bytes, :down)) == [100, 20, 2, 0]
  rounding = each(Rounding.all)
  expect Bottleneck { ..slowest, capacity: 0 }.pace(50, rounding) == 0
  expect Bottleneck { ..slowest, capacity: 999 }.pace(50, rounding) == 50
}
