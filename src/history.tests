test "dropping a file moves its records from kept to dropped" {
  var history = History()
  history.add(3, 300)
  history.start_file()
  history.add(2, 50)
  expect (history.received, history.kept(), history.dropped, history.bytes) == (5, 5, 0, 350)

  history.drop_oldest_file()
  expect (history.received, history.kept(), history.dropped, history.bytes) == (5, 2, 3, 50)
  expect history.files == [LogFile { after: 3, records: 2, bytes: 50 }]
}

test "records that are dropped on arrival still use up their numbers" {
  var history = History(5)
  history.drop_on_arrival(2)
  expect (history.received, history.kept(), history.dropped) == (7, 0, 7)
  expect history.newest().last() == 7
}
