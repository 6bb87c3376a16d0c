test divide {
  100, []               => []
  100, [none]           => [100]
  100, [none, 7, none]  => [50, 7, 50]
  2, [none, none, none] => [0, 0, 0]
  0, [5, none]          => [5, 0]
}

fn trimmed(wanted_and_share: [(Size, Size)]) -> Size? {
  source_to_trim(wanted_and_share.map(((wanted, share)) => Demand { wanted, share }), 100)
}

test "a source may borrow all the space that the others don't use" {
  expect trimmed([(95, 10), (5, 90)]) is none
  expect trimmed([]) is none
}

test "the source that's furthest over is trimmed, and not the largest" {
  expect trimmed([(70, 70), (15, 10), (16, 5)]) == 2
}

test "of two that are equally far over, the first is trimmed" {
  expect trimmed([(0, 20), (51, 40), (51, 40)]) == 1
}
