import ./fixtures { feb, locked_by_drive_or_outlook }

test "if one of several switch-offs would be refused, none is recorded" {
  var case = locked_by_drive_or_outlook()
  earlier = SwitchOff { source: each(2, 3), from: feb("18 14:00"), until: feb("18 15:00") }
  case.switch_offs.push(earlier)
  now = feb("19 09:00")
  expect record(edit case, :switched_off([2, 3]), feb("18 14:59"), now) fails Refusal.already_off
  expect case.switch_offs == [earlier]
  at = feb("18 15:00")
  record(edit case, :switched_off([2, 3]), at, now)
  expect case.switch_offs
    == [earlier, SwitchOff { source: 2, from: at }, SwitchOff { source: 3, from: at }]
}
