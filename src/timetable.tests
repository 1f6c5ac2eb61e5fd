test "bytes fit up to their limit, counting those that are reserved earlier" {
  var timetable = Timetable([30, 10, 0, 10, 20])
  timetable.move(10, none, 10)
  timetable.move(20, none, 30)
  expect timetable.fits()

  timetable.move(1, none, 20)
  expect not timetable.fits()

  timetable.move(10, 10, 30)
  expect not timetable.fits()

  timetable.move(10, 30, none)
  expect timetable.fits()

  timetable.move(1, none, 0)
  expect not timetable.fits()
  expect Timetable([]).fits()
}
