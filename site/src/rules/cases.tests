import ./fixtures { between, jan }

test "sign-ins are listed in order, on their days, up to but not at the period's end" {
  sign_ins = SignIns { times: [13 * 60, 0, 9 * 60] }
  expect sign_ins.during(between("08 09:00", "11 09:00"))
    == [jan("08 09:00"), jan("08 13:00"), jan("11 00:00")]
}
