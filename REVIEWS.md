# Reviews

## 8 January 2027, of commit b1b2a34

Four bugs, each seen in the built page in Chromium. Dates are in February 2027, and the 15th is a Monday. Unless it says otherwise, each input is a new case whose password changed on the 15th at 09:15, with the starting policy, tolerance and device answers.

### What was tried

- 400 drawn cases, against a separate model that wasn't committed. They had each kind of reset, overnight hours, exceptions, sign-ins, unlocks, marks, guessed habits and tests. Every lineup had the model's entries and scores. Each of the 219 waits covered the gaps and the devices' turns, and was confirmed on its last minute and no sooner. No proved rule was broken.
- Marks next to other lockouts, during a test, and on every lockout. Double clicks, Undo, deleting a case and getting it back, reloads, two tabs, full storage, odd names, half-typed answers, and 24 odd pastes.
- Size, with five devices over 90 days. With 1,439 lockouts a case opens in 2.4 seconds. With 200, a limit of 999 and the longest sliding window, it takes 17. Pasting 3,000 lines into a case with one device takes 11.

### Bugs, worst first

**1. A marked lockout counts against the real culprit, and an innocent phone is suggested.**

- Input: the phone and the work laptop. It locked on the 15th at 13:00, and on the 16th at 09:02, 09:10 and 13:00. The one at 09:02 is marked as the caller's mistake, and was unlocked at 09:05.
- Right answer: Mapped drive is first, worked out as 5 tries every 4 h, explains 3 of 3, and is suggested. The page says just that if the marked lockout is removed, or is at 08:55 and unlocked at 08:58. The lockout at 09:10 is within the tolerance of the laptop's usual waking, and the account was open by then. TICKET.md says that a marked lockout is "no evidence about the devices", and README.md that a replayed lockout which is set aside "counts neither for the source nor against it".
- The page: Mapped drive is last, with "No match", and 09:10 is "Not explained". The next step is "Switch off Mail on Phone", on a pair that predicts 17 lockouts that didn't happen. The same happens if the marked lockout is at 08:35 and runs out by itself. With 5 tries entered for Mapped drive, the first input gives 2 of 3.
- README.md does choose to start the replay afresh after a marked lockout, but doesn't say that this can count against a source.

**2. After a confirmed fix, the advice accuses a device that the quiet has just cleared.**

- Input: the phone and the work laptop. It locked on the 15th at 13:00 and the 16th at 09:00. Under **Test another**, Mapped drive is switched off on the 16th at 10:00. It's **Still quiet** up to the 26th at 14:00.
- Right answer: update Mapped drive's password, with nothing said against the phone. By the page's own replay, Mail with the old password locks the account by itself every 90 minutes. It has been on for ten days with no lockout.
- The page: the next step and the ticket note both add "Mail on Phone probably has the old one too." All that's behind it is a pair that the same note calls a "Weak fit", which "predicts 178 that didn't happen".

**3. Saving a device erases a source and a test that another tab added, with no warning.**

- Input: the work laptop alone. It locked on the 15th at 13:00, the 16th at 09:00 and 13:00, and the 17th at 09:00. Open **Edit Work laptop** in one tab. In a second, add Outlook to the laptop, save it, and record **It's switched off** for both sources on the 17th at 10:00. Go back to the first tab, change nothing, and press **Save device**.
- Right answer: Outlook and its test stay, or the page warns first. Nobody removed them, and two tabs keep each other's lockouts and marks.
- The page: Outlook and its test are gone from the saved case, so nothing records that Outlook is switched off. Undo in the first tab brings them back, if someone notices while Undo lasts.

**4. There's no ticket note until a device has been entered.**

- Input: one unmarked lockout, on the 15th at 13:00, and no device.
- Right answer: a note with the lockout and the policy. README.md says "There's a note to copy into the ticket at any point."
- The page: there's no note and no **Copy the note**. They appear if the lockout is marked, and not otherwise.

### For the owner to decide

These follow README.md's choices and limits, but could hurt a user. Those that earlier tickets said should stay are left out.

- **A mistake of the caller's takes back a confirmed fix.** Take bug 3's lockouts, with Mapped drive off on the 17th at 10:00, and confirmed by the 22nd at 08:00. A marked lockout at 08:30 turns that into "Wait until Wed 24 Feb, 01:00". A caller who slips each morning never gets a confirmation.
- **Five minutes of being on count as a device's turn.** The password changed on Fri 19th at 09:00, and it locked at 10:00, 11:30, 13:00, 14:30 and 16:00. Mail on Phone is off from 17:00. The work laptop's habit is ticked as known, and it's On for Saturday from 10:00 to 10:05. The fix is confirmed on Saturday at 17:00, before the laptop has had a working day, and nothing is named as untested.
- **A mark is trusted even when a source fits it to the minute.** With bug 3's lockouts and the phone too, switch off Mail, and mark new lockouts on the 17th at 13:00 and the 18th at 09:00. Both are on the laptop's beat, but the page only goes on waiting on the phone.
- **When locks last until they're unlocked, one lockout that didn't happen hides the next real one.** The laptop has 5 tries every 240 minutes, and it locked on the 15th and 16th at 13:00, and the 17th at 09:00. That's "Strong fit", 3 of 3, with locks of 30 minutes. With 0, it's "Partial fit", and the 16th is "Not explained".
- **Some pasted times are hours out, and only the preview shows it.** `2027-02-15 13:07 US/Eastern`, and lines under a heading of `Date (UTC)`, are read as local. `2/15/2027 1:07 in the afternoon` and `1:07 de la tarde` are read as 01:07.
- **A change of the clocks spoils a perfect fit.** A phone that's known to lock the account every four hours, four times before the change on 14 March and four times after, is a "Weak fit", 4 of 8.
- **A switch-off's time can't be corrected after a reload.** Undo has gone by then, and after **It's back on**, an earlier time is refused as overlapping.

## 8 January 2027, a second review, of commit ea00cf4

One more bug, seen in the built page in Chromium. The code hasn't changed since the review above, so its four bugs stand, and the numbers go on from there. Dates and starting answers are as above. "The four lockouts" are on the 15th at 13:00, the 16th at 09:00 and 13:00, and the 17th at 09:00.

### What was tried

- About 4,800 random clicks and entries, with 255 Undos. After 1,096 of the edits, the page was compared with a fresh tab on the same saved case. There was no panic and no stale finding, and each Undo gave back the cases as they had been.
- 300 drawn cases. All 173 uses of **Use this habit** gave the promised score, and all 289 forecasts matched the wait once the switch-off was recorded.
- Following the advice to its end: two culprits, switching back on, after a confirmed fix, and a device that's away.
- Dates typed key by key, two-digit years, a half-cleared date, odd numbers in the policy, four time zones, the clipboard, and long names on a phone's screen.
- Saved cases: cut short, in the older layout, and 400 at once. A list that's cut short is reported, and a copy is kept in storage.
- Ten sources in one shared wait, and a limit of 1 with locks of a minute. With 200 lockouts, an edit took about 2 seconds.

### Bugs

**5. The page says to switch off a laptop that it knows has been off through the latest lockouts, and is still off.**

- Input: the phone and the work laptop, on 1 March. It has the four lockouts, and two more on the 18th at 11:20 and the 19th at 15:40. The laptop has gone for repair, so it's Off from the 17th at 10:00 to 15 March at 09:00.
- Right answer: "Switch off Mail on Phone", with a wait of 1 day 16 h. The page says just that if the exception's end is left blank. The account has locked twice with the laptop off, so switching it off can change nothing. README.md calls it proved that "the page never suggests a source that was left off before an unmarked lockout and is still off".
- The page: the next step and the ticket note say "Switch off Mapped drive on Work laptop", and the wait is 7 days. Once that's recorded, the same note calls the laptop untested.
- The claim covers only an Off exception with no end, so README.md's sentence says more than is proved.

### For the owner to decide

These follow README.md and the tickets, or aren't covered by them, but could hurt a user.

- **With two culprits, the page can reach a dead end.** The work laptop and the home laptop lock it on the 15th at 13:00 and 19:00, and on the 16th and 17th at 09:00, 13:00 and 19:00. Follow the advice: Mapped drive is off on the 18th from 08:00 to 22:00, and it locks at 19:00. VPN is off from the 19th at 08:00, and it locks at 09:00. The page says "Everything that fits these lockouts has been tested", though Mapped drive is on, and explains that last lockout. **Test another** has gone too, so switching both off can't be recorded or confirmed.
- **Nothing says to leave a source off after a failed test.** Take the same case, with both habits known as 5 tries every 240 minutes. The pair is a "Strong fit", but only one half is suggested at a time, though the other locks the account alone. With each put back on after its test, five tests failed, and the sixth suggestion was again Mapped drive alone.
- **Finishing the job takes the confirmation out of the ticket note.** Take the four lockouts, and the work laptop with Outlook added. Both sources are off on the 17th at 10:00, and confirmed on the 22nd at 08:00. Update their passwords as advised, and press each **It's back on**. The note now says that the tests confirm nothing, and to switch both off. There's no way to record that a password was updated.
- **After a confirmed fix, the likeliest source can be the device that the quiet has cleared.** With the phone and the work laptop, it locked on the 15th at 11:50 and the 16th at 14:10. Mapped drive is off from 15:00 that day, and confirmed on the 26th at 15:00. Beside "The fix is confirmed", the likeliest source is Mail on Phone, which "predicts 178 that didn't happen". Unlike bug 2, no pair is involved.
- **A very long lock is waited out, with no word about unlocking.** Take the four lockouts and the work laptop, with locks of 99,999 minutes, and Mapped drive off on the 17th at 10:00. The page says "Wait until Tue 4 May, 19:39". It says "Unlock the account" only when locks last 0 minutes.
- **A paste takes any line with a time for a lockout.** `2/15/2027 1:20:40 PM 4767 Information A user account was unlocked` and `Password last set 2/15/2027 9:15:03 AM` are both offered as lockouts, and the preview shows only their times. In a German browser the order starts as month first, so `02.03.2027 13:07` is read as 3 February.
- **A lockout that's logged twice, a minute apart, counts twice.** With each of the four lockouts doubled, "Strong fit" falls to "Partial fit", 4 of 8, and the usual gap from 20 h to 1 min.
- **A reload can open another caller's case.** With a case in each of two tabs, reloading the first shows the one that the second opened. Only the banner names the caller.
- **Undo can't be undone.** Delete a case, and then start another. Getting the first back with Undo erases the second for good.
