fn leaves_of(ends: [(Int, Int)]) -> List<Leave> { ends.map(((from, to)) => Leave { from, to }) }

test "only the part of a leave that's in the silence is excused" {
  (leave, total) =
    each(((0, 10), 0), ((5, 12), 2), ((12, 15), 3), ((18, 30), 2), ((20, 30), 0), ((0, 30), 10))
  expect excused(leaves_of([leave]), 10, 20) == total
}

test "time that several leaves share is excused once" {
  expect excused(leaves_of([(7, 9), (1, 8), (2, 3), (1, 8), (9, 10), (12, 13)]), 0, 20) == 10
}
