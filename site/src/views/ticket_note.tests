import test_tabs { css, open_tab }
import ../rules/cases { Case }
import ../rules/fixtures { locked_by_drive_on_the_hour, marked }
import ./helpers { answer, open_case }

with test_tabs

test "there's a note before any device has been entered" {
  tab = open_case(Case { ..locked_by_drive_on_the_hour(1), employee: "Ana", devices: [] })
  expect tab.texts(css(".conclusion h2")) == ["Now ask about the devices"]
  expect tab.count(css(".next-step")) == 0
  tab.click("Copy the note")
  expect tab.copied() == """
    Repeated lockouts: Ana
    Password changed: Mon 15 Feb, 09:15
    Lockouts: Mon 15 Feb, 13:00
    Checked up to: Mon 15 Feb, 13:00
    Policy: At 5 failures the account locks for 30 min. The count resets 30 min after the latest failure. A good sign-in clears the count.
    Likeliest: No device has been entered yet.
    Next: Ask about the devices.
    """
}

test "there's a note just when a lockout is listed, whatever else has been entered" {
  set_time_limit(120s)
  (count, marks) = each<(Size, List<Int>)>((0, []), (1, []), (1, [1]), (2, [2]))
  var case = marked(locked_by_drive_on_the_hour(count), marks)
  case.devices.truncate(each(0, 2))
  tab = open_case(case)
  expect tab.is_visible("Copy the note") == (count > 0)
  expect tab.count(css(".note")) == min(count, 1)
}

test "the ticket note has the whole story" {
  tab = open_tab("/")
  answer(tab, "It's switched off", "2027-02-18T18:00")
  tab.click("Copy the note")
  expect tab.copied() == """
    Repeated lockouts: Dana Whitfield
    Password changed: Mon 15 Feb, 09:15
    Lockouts: Mon 15 Feb, 12:52; Mon 15 Feb, 16:47; Tue 16 Feb, 12:55; Tue 16 Feb, 16:51; Thu 18 Feb, 12:49; Thu 18 Feb, 16:53
    Checked up to: Thu 18 Feb, 17:30
    Policy: At 5 failures the account locks for 30 min. The count resets 30 min after the latest failure. A good sign-in clears the count.
    Likeliest: Mail on Phone and Mapped drive on Work laptop. Strong fit. Explains 6 of 6 lockouts, and predicts no others. Neither locks the account alone. Only together do they reach the limit of 5.
    Test: Mapped drive on Work laptop was switched off on Thu 18 Feb, 18:00. It has been quiet for 0 min of the 4 days 2 h 30 min needed.
    Next: Check the log again after Mon 22 Feb, 20:30.
    """
}
