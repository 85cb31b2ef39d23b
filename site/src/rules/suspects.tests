import ./fixtures { around_the_clock, between, gadget, jan, weekdays }

test "a source tries on waking and at each interval, but not before the password changed" {
  device = gadget(1, weekdays("09:00", "10:15"), 1, 25)
  suspect = Suspect(device, device.sources[0], [], between("04 09:10", "05 09:01"))
  expect suspect.bursts == [jan("04 09:25"), jan("04 09:50"), jan("05 09:00")]
}

test "a source that only tries on waking does so again when it's switched back on" {
  device = gadget(1, weekdays("09:00", "17:00"), 3, none)
  suspect = Suspect(
    device,
    device.sources[0],
    [between("04 12:00", "05 10:07")],
    between("04 00:00", "06 00:00"),
  )
  expect suspect.bursts == [jan("04 09:00"), jan("05 10:07")]
}

test "a device that never sleeps is taken to wake at 00:00, a week before the password changed" {
  device = gadget(1, around_the_clock, 1, 1000)
  period = between(each("04 00:00", "04 15:20"), "05 12:00")

  // These are 11,000 and 12,000 minutes after the start of 28 December.
  suspect = Suspect(device, device.sources[0], [], period)
  expect suspect.bursts == [jan("04 15:20"), jan("05 08:00")]
}

test "on such a device, a source that only tries on waking is silent until it has been off" {
  device = gadget(1, around_the_clock, 5, none)
  period = between("04 00:00", "12 00:00")
  expect Suspect(device, device.sources[0], [], period).bursts.is_empty()
  expect Suspect(device, device.sources[0], [between("05 10:00", "05 10:07")], period).bursts
    == [jan("05 10:07")]
}
