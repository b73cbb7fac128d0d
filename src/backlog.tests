fn Backlog.release_totals(edit self, time: Time) -> List<Liters> {
  require @released_until <= time <= @reported_until

  @release(time)
  @released.value
}

test "a long step's water is released evenly" {
  var backlog = Backlog(2)
  backlog.add([100, 2], 30, 10)
  expect backlog.release_totals(10) == [33, 0]
  expect backlog.release_totals(20) == [66, 1]
  expect backlog.release_totals(30) == [100, 2]
}

test "a report that straddles two of the receiver's steps is split between them" {
  var backlog = Backlog(1)
  backlog.add([40], 4, 10)
  backlog.add([400], 8, 10)
  backlog.add([4000], 12, 10)
  backlog.add([7], 16, 10)
  expect backlog.release_totals(10) == [2440]
  expect backlog.release_totals(16) == [4447]
}

test "short steps take up one parcel for each of the receiver's" {
  var backlog = Backlog(1)
  for time in 1..=300 { backlog.add([1], time, 100) }
  expect backlog.parcels.size == 3
  expect backlog.release_totals(200) == [200]
  expect backlog.parcels.size == 1
}
