import ./analysis { analyze }
import ./fixtures { dana, gadget, history_of, jan, mapped_drive, wait_of, weekdays, with_off }

test "once it's back on, neither quiet nor a lockout is put down to the test" {
  var case = with_off(dana, [mapped_drive], jan("07 17:30"), until: jan("07 18:00"))
  case.history.set_checked_until(jan("20 00:00"))
  expect analyze(case).trials[0].verdict is none
  case.history.add(jan("08 12:50"))
  expect analyze(case).trials[0].verdict is none
}

test "a lockout during a test still counts once the source is back on" {
  var case = with_off(dana, [mapped_drive], jan("07 17:30"), until: jan("07 18:00"))
  case.history.add(jan("07 17:59"))
  expect analyze(case).trials[0].verdict == some(:locked_again(jan("07 17:59")))
}

test "the wait starts again when another source comes back on" {
  var case = Case {
    id: 1,
    history: history_of(["04 09:00", "04 10:00", "04 11:00", "04 12:00", "04 14:00"], "04 19:01"),
    devices: [
      gadget(1, weekdays("09:00", "23:00"), 5, 120),
      gadget(2, weekdays("10:00", "23:00"), 5, 120),
    ],
  }

  case = with_off(case, [1], jan("04 12:30"), until: jan("04 19:00"))
  wait = wait_of(with_off(case, [2], jan("04 14:30")), position: 1)
  expect (wait.from, wait.quiet) == (jan("04 19:00"), 1)
}
