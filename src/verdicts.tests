type Room = Int where 0 <= it <= 8

// Each item of `records` is a verdict, or none for a record that's gone.
test "what's remembered is right, and all is if there's room" (records: List<Bool?>, room: Room) {
  var few = Verdicts(room), all = Verdicts(records.size)
  for at, record in reverse records {
    is_selected = record else continue
    few.add(Span { after: at, last: at + 1, is_selected })
    all.add(Span { after: at, last: at + 1, is_selected })
  }

  expect few.spans.size <= room and all.get(records.size + 1) is none
  for at, record in records {
    expect all.get(at + 1) == record
    expect few.get(at + 1) is none or few.get(at + 1) == record
  }
}

test "neighbors with one verdict take the room of one" {
  var verdicts = Verdicts(1)
  for after in reverse 0..100 {
    verdicts.add(Span { after, last: after + 1, is_selected: false })
  }

  expect verdicts.get(1) == false and verdicts.get(100) == false
}
