import ./example { example_case }
import ./fixtures { jan }

const all_devices = example_case(1, jan("04 00:00")).devices

test "a device that's opened and saved is unchanged" {
  for device in all_devices {
    expect DeviceForm.of(device).to_device(all_devices) == device
  }
}

test "an exception with no end lasts for good" {
  var form = DeviceForm.of(all_devices[1])
  form.spells[0].until = ""
  device = form.to_device([])
  expect device.schedule.is_known_off(jan("31 12:00")) and DeviceForm.of(device) == form
}

fn problem_after(mistake: fn(edit DeviceForm)) -> Text {
  var form = DeviceForm.of(all_devices[1])
  mistake(edit form)
  _ = form.to_device(all_devices) catch problem { return problem.message }
  ""
}

test "each mistake gets its own sentence" {
  expect problem_after(form => form.name = " ") == "Give the device a name."
  expect problem_after(form => form.name = "Phone") == "Another device is already called Phone."
  expect problem_after(form => form.sources.clear()).starts_with("Add at least one")
  expect problem_after(form => form.sources[0].name = "Outlook").ends_with("its own name.")
  expect problem_after(form => form.sources[1].tries = "0") == "Outlook needs from 1 to 50 tries."
  expect problem_after(form => form.sources[1].interval = "soon").contains("minutes between")
  expect problem_after(form => form.hours[0].days.clear()).starts_with("Pick at least one day")
  expect problem_after(form => form.hours[0].until = "").ends_with("a start and an end.")
  expect problem_after(form => form.spells[0].until = "2027-01-06T11:00").contains("end after")
}
