import ./fixtures { between, dana, jan, mapped_drive, with_off }

test "sign-ins are listed in order, on their days, up to but not at the period's end" {
  sign_ins = SignIns { times: [13 * 60, 0, 9 * 60] }
  expect sign_ins.during(between("08 09:00", "11 09:00"))
    == [jan("08 09:00"), jan("08 13:00"), jan("11 00:00")]
}

test "removing a device removes its tests" {
  var case = with_off(dana, [mapped_drive], jan("07 17:30"))
  case.remove_device(2)
  expect case.switch_offs.is_empty()
}
