# Reviews

## 9 January 2027, of commit 3397517
I found three bugs. None of them changes a charge or loses anything that was saved.

### Bugs, worst first
1. **A member can take another's name by adding a character that doesn't show, U+FFFC.**
   - Input: Ada and Bayo both have entries in a run. Under Your account, Ada pastes "Bayo" followed by
     U+FFFC, the object replacement character, and presses Change name.
   - Right: it's refused. NOTES.md says that nobody can change their name to someone else's, and that
     a name with an invisible character is refused. The owner's exception is for look-alike letters.
   - Seen, on the built server in Chromium: "Your name has been changed." The character takes up no
     room, so the run's bill has two rows that read "Bayo", and the timeline says "Bayo alone" for
     Ada's hour. The server also accepts U+FFFC alone as a name, and after "The makerspace", after a
     taken name in an invitation, and after "Lathe" for a second machine.
   - I tried each other character that drew as nothing, below U+20000 and leaving out the Chinese ones.
     U+FB37, U+FB3D, U+FB3F, U+FB42 and U+FB45 were accepted too, but may show in another font.
2. **My log changes month by itself, and closes a correction that's being typed.**
   - Input: on 1 March, Ada has the drill's timer going, and her latest entry is the lathe on 27
     February, 10:00–11:00. She opens My log, which shows February, presses Correct on that entry, and
     types 12:00 under Until. Before she saves, Sade stops her timer, or logs any March entry for her.
   - Right: the form stays open with what she typed, and Save corrects the entry. Nothing about that
     entry has changed, and a member may correct their own.
   - Seen, in a scene and in Chromium: the screen jumps to March and the form is gone, with the notice
     "This page has changed, and your text may not have been saved. You had typed: “12:00”". When she
     presses Earlier, the form opens again unasked, with 11:00.
3. **A typed end can be refused without a word.** This one needs a rare race.
   - Input: Ada's lathe has been on since 10:00. At 11:00 she saves an end of 10:30 under "Type the
     end", and the request is held up for 3 seconds. Meanwhile Sade changes its start to 10:30.
   - Right: the form says "It can't end in the minute that it starts.", as it does without the race.
     README.md says that refusals explain themselves.
   - Seen, in a scene: the server refuses it, and the form stays open with the new start and no message.

### For the owner to decide
The first three are gaps that README.md or NOTES.md names.
- **Retyping a timer's own time** (the open question). At 11:00 on 2 March, with a timer left on since
  10:00 on 1 March, Ada types 10:01 and then 10:00, meaning today. Save closes the form as if it had
  worked, and the timer is still yesterday's. Only the line "That's Mon 1 Mar 2027, 25 h ago." warns her.
- **Look-alike letters,** which you've accepted. Ada could be "Bаyo", with a Cyrillic а, so mending
  bug 1 won't by itself stop someone who is set on posing as another member.
- **Unlimited entries,** which you've accepted. One member's script logged 30,219 in 17 seconds. Their
  run's screen was sent 11 MB, and still opened in under 3 seconds on a fast local connection.
- **Inviting someone again sets their role again.** If an admin resends a steward's invitation and
  leaves the role at its default, that person becomes a member, with no warning.
- **My log keeps its page number when the month changes.** From February's second page, Earlier opens
  January's second page, which leaves out its 25 latest entries.

### What I tried that held
- **Money:** 2,190 random runs with 17,520 entries on the built server, half of them begun at 21:00 so
  that many pass midnight. Every bill and balance matched a model in exact fractions. With 153 people,
  those queries took under 0.1 s. Seventeen people who share ₦17,000 of idling pay ₦999 each, as
  NOTES.md allows.
- **Callers:** a stranger, a member on another's timer or statement, and someone who has just been
  disabled. Of 32 calls at once to log, start, mark on, change a start or stop, one was saved each time.
- **Faults:** a payment sent again after lost replies, after 30 hours and after `kill -9` was saved
  once. The server refuses a data file that's cut short, and a build from before timers refuses data
  with one going. Both say why.
- **Edges:** starts over 12 hours ago or yet to come, the years 0 and 9999, amounts such as "12,000"
  and "12.000", Yoruba and Hausa names, an expired invitation, and a browser in another time zone.
- **Stale screens:** Settle, Remove, Void and the forms, while someone else changed what was under them.

I didn't try a real phone, any browser but Chromium, or a run that was settled under the earlier rule.

## 9 January 2027, a second review, of commit bc1c055
I looked where the review above didn't, and found one bug. The code is the same, so its three still stand.

### The bug
1. **After a save's replies are lost, a real second payment, Mark on or Start is taken for a repeat,
   and isn't saved.** It needs a rare fault: for about 45 seconds the replies to saves are lost, while
   the rest of the page still loads. A full outage, a server that's down and a reload didn't cause it.
   - Input: during that fault, Sade records ₦500 from Ada, with no note. The form says "This may or
     may not have been saved. Please check." She sees it on the statement, and presses Cancel. The
     network recovers. Later Ada pays another ₦500, and Sade, still on that statement, opens Record a
     payment again and records it.
   - Right: Ada has paid ₦1,000. README.md says that lost replies do no harm.
   - Seen: the form closes with "Payment recorded", and Ada has paid ₦500. A second notice says "That
     was the same as your earlier try, so it's been saved only once." That was on the built server in
     Chromium, behind a proxy that dropped those replies, and in a scene 20 hours after the first
     payment. If Sade goes to another screen and back in between, both are saved.
   - Timers do the same. Ada presses Mark on during the fault, sees that it's on, and marks it off an
     hour later. At the next power cut, three hours on, Mark on gives that notice, and the generator
     stays off until she presses again. Starting the same machine again closes the list, and starts no
     timer. I saw both in scenes, and Mark on in Chromium too, with shorter waits.

### For the owner to decide
- **Correcting a start to after midnight moves the entry back a day, with no warning.** This is the
  likeliest to cost someone money. A run is 22:00–02:00 on 10 December, with ₦12,000 of fuel and 40%
  idling. Bayo has the drill (500 W) throughout, and Ada the lathe (1,500 W) from 23:30. On the run's
  screen she corrects From to 00:15. The date stays the 10th, and the form says only "That's 1 h 45
  min." Her entry leaves the run, so she pays ₦0 and Bayo ₦12,000, in place of ₦5,136 and ₦6,863. It
  saves what the form showed, but Log machine time warns of the same times: "That's outside this run.
  Check the date." Correcting a run's own start slips likewise, though its screen then warns.
- **An invitation that can't be delivered looks like any other.** If the relay refuses the address,
  or can't take one such as ọlá@example.com, the steward's call succeeds, and only the server's log
  says that it gave up.
- **Inviting someone again is refused if they were disabled before they accepted,** with "That name or
  email address already has an account." Enabling them doesn't bring their link back.
- **Some widths hide the totals.** At 780 to 820 pixels, as on a tablet, the Pays column of an
  ordinary bill is cut off until the table is scrolled sideways. On a 360-pixel phone, a link to a
  receipt in a run's note makes the whole screen half as wide again.

### What I tried that held
- **Accounts:** two admins demoting each other at once, 150 times, always left one. A steward can't
  take over a member's address or an admin's invitation. A resent link ends the old one, a new password
  ends other sessions, and ADMIN_EMAIL doesn't promote a member or revive a disabled admin.
- **A shared device:** a session that ends under an open payment form hides it, and gives it back after
  a sign-in. After a sign-out, neither Back nor the next member's page had the steward's typing. A call
  with the headers of another site's page is refused.
- **Mail,** through a relay on this machine: refused, deferred and slow addresses didn't hold up a good
  one, and an invitation that was waiting was sent after a restart.
- **The data folder:** reached through a link, opened by a second server, missing with DATA_THERE, and
  replaced while in use. The last three were refused, and no payment that was accepted was lost.
- **The spreadsheet:** names with formulas, commas, quotes and a line break, a run over New Year, and
  the months 0000-01 and 9999-12.
- **The page:** forms opened or left open while offline, a Home that was offline for three hours,
  double clicks on Mark off, Disable, Delete and Make steward, a steward demoted mid-form, a bill that
  grew to 122 people while open, and searching and sorting the balances.

In a scene, some waits of hours with a tab open panic with "The page sent more than 1000 requests with
no time passing". I didn't find why, and don't count it: Chromium sent 3 requests in 90 idle seconds,
and 1 or 2 after being frozen and having its clock moved on 7 hours. I didn't try `stet release`, a
backup, a full disk, a real phone or another browser.
