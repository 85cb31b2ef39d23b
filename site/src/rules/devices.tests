import ./fixtures { between, weekdays }

test "overnight hours belong to the day on which they begin" {
  schedule = Schedule { usual: [weekdays("22:00", "02:00")] }
  expect schedule.awake_spells(between("08 12:00", "11 23:00"))
    == [between("08 22:00", "09 02:00"), between("11 22:00", "11 23:00")]
}

test "whole days run together into one spell" {
  schedule = Schedule { usual: [weekdays("00:00", "00:00")] }
  expect schedule.awake_spells(between("03 00:00", "10 00:00")) == [between("04 00:00", "09 00:00")]
}

test "being known to be off beats both the usual hours and an extra spell" {
  schedule = Schedule {
    usual: [weekdays("09:00", "17:00")],
    also_on: [between("04 17:00", "04 20:00")],
    known_off: [between("04 16:00", "04 18:00")],
  }

  expect schedule.awake_spells(between("04 00:00", "05 00:00"))
    == [between("04 09:00", "04 16:00"), between("04 18:00", "04 20:00")]
}
