import ./helpers { boundary }
import ./plain { Layout, plain_levels }
import ./units { max_height }

test "a cell gets the mean of the wet cells beside it, weighted by overlap" {
  river = boundary([0, 100, 200])
  fields = boundary([0, 50, 175, 200, 250])
  expect project([:wet(1000), :wet(2000)], river, fields)
    == [:wet(1000), :wet(1600), :wet(2000), none]
  expect project([:dry, :wet(2000)], river, fields) == [:dry, :wet(2000), :wet(2000), none]
}

test "half a millimeter goes to the higher level, on either side of zero" {
  (low, mean) = each((1, 2), (0, 1), (-1, 0), (-2, -1))
  levels: List<Level> = [:wet(Height(low)), :wet(Height(low + 1))]
  expect project(levels, boundary([0, 1, 2]), boundary([0, 2])) == [:wet(Height(mean))]
}

test "still water stays still, at the greatest heights along the longest dike" {
  level = Level.wet(Height(each(max_height, -max_height)))
  end = 1_000_000_000_000
  expect project([level, level], boundary([0, 1, end]), boundary([0, end])) == [level]
}

test "levels agree with the plain model" (from: Layout, to: Layout, drawn: [Level; 3]) {
  sender = from.to_model()
  receiver = to.to_model()
  levels = drawn[..sender.boundary.cells.size]
  expect project(levels, sender.boundary.value, receiver.boundary.value)
    == plain_levels(sender, receiver, levels)
}
