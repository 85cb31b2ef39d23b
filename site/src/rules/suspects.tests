import ./fixtures { between, gadget, jan, weekdays }

test "a source tries on waking and at each interval, but not before the password changed" {
  device = gadget(1, weekdays("09:00", "10:15"), 1, 25)
  suspect = Suspect(device, device.sources[0], [], between("04 09:10", "05 09:01"))
  expect suspect.bursts == [jan("04 09:25"), jan("04 09:50"), jan("05 09:00")]
}

test "a source that only tries on waking does so again when it's switched back on" {
  device = gadget(1, weekdays("09:00", "17:00"), 3, none)
  suspect = Suspect(
    device,
    device.sources[0],
    [between("04 12:00", "05 10:07")],
    between("04 00:00", "06 00:00"),
  )
  expect suspect.bursts == [jan("04 09:00"), jan("05 10:07")]
}
