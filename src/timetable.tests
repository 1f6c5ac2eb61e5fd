test "bytes fit up to their limit, counting those that are booked earlier" {
  var timetable = Timetable([30, 10, 0, 10, 20])
  timetable.book(10, 10)
  timetable.book(20, 30)
  expect timetable.fits()

  timetable.book(1, 20)
  expect not timetable.fits()

  timetable.cancel(10, 10)
  expect timetable.fits()

  timetable.book(1, 0)
  expect not timetable.fits()
  expect Timetable([]).fits()
}
