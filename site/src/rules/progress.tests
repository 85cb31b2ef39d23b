import ./analysis { analyze }
import ./cases { Case }
import ./fixtures { feb, four_lockouts, laptop_case, marked, with_off }

fn step_of(case: Case) -> NextStep { next_step(analyze(case)) }

test "until a test is standing, the next step follows from what has been entered" {
  expect step_of(laptop_case([])) == :enter_lockouts
  expect step_of(Case { ..laptop_case(four_lockouts), devices: [] }) == :ask_about_devices
  expect step_of(laptop_case(["15 20:00"])) == :ask_about_other_devices
  expect step_of(laptop_case(four_lockouts)) == :switch_off([0])
}

test "mistakes alone call for watching, whether or not a device has been entered" {
  var case = marked(laptop_case(["15 13:00"]), [1])
  case.devices.truncate(each(0, 1))
  expect stage(analyze(case)) is :only_mistakes and step_of(case) == :watch_for_lockout
}

test "a standing test comes first, at every stage that can have one" {
  case = each(
    laptop_case([]),
    marked(laptop_case(["15 13:00"]), [1]),
    laptop_case(["15 20:00"]),
    laptop_case(four_lockouts),
  )
  expect step_of(with_off(case, [2], feb("17 10:00"))) is :follow_test(_)
}

test "with a test that has ended and no lockout, the step is to ask about other devices" {
  case = with_off(laptop_case([]), [2], feb("15 10:00"), until: feb("15 11:00"))
  expect step_of(case) == :ask_about_other_devices
}
