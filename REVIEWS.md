# Reviews

## 9 January 2027, of commit 3397517
I found three bugs. None of them changes a charge or loses anything that was saved.

### Bugs, worst first
1. **A member can take another's name by adding a character that doesn't show, U+FFFC.**
   - Input: Ada and Bayo both have entries in a run. Under Your account, Ada pastes "Bayo" followed by
     U+FFFC, the object replacement character, and presses Change name.
   - Right: it's refused. NOTES.md says that nobody can change their name to someone else's, and that
     a name with an invisible character is refused. The owner's exception is for look-alike letters.
   - Seen, on the built server in Chromium: "Your name has been changed." The character takes up no
     room, so the run's bill has two rows that read "Bayo", and the timeline says "Bayo alone" for
     Ada's hour. The server also accepts U+FFFC alone as a name, and after "The makerspace", after a
     taken name in an invitation, and after "Lathe" for a second machine.
   - I tried each other character that drew as nothing, below U+20000 and leaving out the Chinese ones.
     U+FB37, U+FB3D, U+FB3F, U+FB42 and U+FB45 were accepted too, but may show in another font.
2. **My log changes month by itself, and closes a correction that's being typed.**
   - Input: on 1 March, Ada has the drill's timer going, and her latest entry is the lathe on 27
     February, 10:00–11:00. She opens My log, which shows February, presses Correct on that entry, and
     types 12:00 under Until. Before she saves, Sade stops her timer, or logs any March entry for her.
   - Right: the form stays open with what she typed, and Save corrects the entry. Nothing about that
     entry has changed, and a member may correct their own.
   - Seen, in a scene and in Chromium: the screen jumps to March and the form is gone, with the notice
     "This page has changed, and your text may not have been saved. You had typed: “12:00”". When she
     presses Earlier, the form opens again unasked, with 11:00.
3. **A typed end can be refused without a word.** This one needs a rare race.
   - Input: Ada's lathe has been on since 10:00. At 11:00 she saves an end of 10:30 under "Type the
     end", and the request is held up for 3 seconds. Meanwhile Sade changes its start to 10:30.
   - Right: the form says "It can't end in the minute that it starts.", as it does without the race.
     README.md says that refusals explain themselves.
   - Seen, in a scene: the server refuses it, and the form stays open with the new start and no message.

### For the owner to decide
The first three are gaps that README.md or NOTES.md names.
- **Retyping a timer's own time** (the open question). At 11:00 on 2 March, with a timer left on since
  10:00 on 1 March, Ada types 10:01 and then 10:00, meaning today. Save closes the form as if it had
  worked, and the timer is still yesterday's. Only the line "That's Mon 1 Mar 2027, 25 h ago." warns her.
- **Look-alike letters,** which you've accepted. Ada could be "Bаyo", with a Cyrillic а, so mending
  bug 1 won't by itself stop someone who is set on posing as another member.
- **Unlimited entries,** which you've accepted. One member's script logged 30,219 in 17 seconds. Their
  run's screen was sent 11 MB, and still opened in under 3 seconds on a fast local connection.
- **Inviting someone again sets their role again.** If an admin resends a steward's invitation and
  leaves the role at its default, that person becomes a member, with no warning.
- **My log keeps its page number when the month changes.** From February's second page, Earlier opens
  January's second page, which leaves out its 25 latest entries.

### What I tried that held
- **Money:** 2,190 random runs with 17,520 entries on the built server, half of them begun at 21:00 so
  that many pass midnight. Every bill and balance matched a model in exact fractions. With 153 people,
  those queries took under 0.1 s. Seventeen people who share ₦17,000 of idling pay ₦999 each, as
  NOTES.md allows.
- **Callers:** a stranger, a member on another's timer or statement, and someone who has just been
  disabled. Of 32 calls at once to log, start, mark on, change a start or stop, one was saved each time.
- **Faults:** a payment sent again after lost replies, after 30 hours and after `kill -9` was saved
  once. The server refuses a data file that's cut short, and a build from before timers refuses data
  with one going. Both say why.
- **Edges:** starts over 12 hours ago or yet to come, the years 0 and 9999, amounts such as "12,000"
  and "12.000", Yoruba and Hausa names, an expired invitation, and a browser in another time zone.
- **Stale screens:** Settle, Remove, Void and the forms, while someone else changed what was under them.

I didn't try a real phone, any browser but Chromium, or a run that was settled under the earlier rule.
