# Notes

## Open questions
The spec is silent on these. Each says what the program does today, and then the alternative.
1. **Should a form be able to save again once it has said that its earlier try was saved?** If Sade
   edits a payment after its replies were lost, Record says that the earlier try was saved and that this
   one wasn't sent. Pressing once more records the edited payment as well. The form could refuse until
   it's opened again instead.
2. **Should Runs keep its month, as My log does?** Until a month is chosen, it follows the latest run,
   whoever records it. No form is lost that way. It could stay on the month that it opened on instead.

The owner has decided these twelve:
1. **The makerspace pays for an unclaimed minute in full,** both its idling and its load.
2. **The idling portion is a percentage of each run's fuel cost,** and not a price per hour. The
   steward gives it with each run, and the form offers the latest run's, or 40% at first.
3. **"On alone" is shown both ways:** the cost of idling by itself, and what one person paid while
   nobody else was working.
4. **Taking back a charge leaves a record.** Changing an entry, or deleting a run that was never
   settled, needs none of its own.
5. **A steward may record their own payment.** Often there's only one, who keeps the cash, and the
   payment says who recorded it.
6. **An entry on a retired machine may be corrected to any past time,** since its date may be the
   mistake.
7. **A member's entries aren't limited.** Everyone is invited, and can be disabled.
8. **A name that differs only by a look-alike letter is accepted.**
9. **The record of a reopening shows people's current names,** as a payment does.
10. **A recorded run needn't keep who marked the generator on and off.**
11. **A steward may start a timer for someone who is disabled.**
12. **Retyping a timer's own time counts as unedited.** So moving yesterday's 10:00 to today's takes
    two saves, by way of another time.

## Rules that always hold
### Who may see and do what
- A **visitor** sees only the sign-in form. Nobody joins without an invitation.
- A **member** sees every machine, run, entry and charge, and each run's earlier settlements, so that
  they can check a split. They log, correct and remove their own entries. They see their own payments
  and balance, and learn nothing about anyone else's payments.
- A **member** also sees every timer and waiting run. They start, stop and discard their own timers,
  and change their starts. They mark the generator on or off, and if they marked it on, they can
  discard its timer or change its start.
- A **steward** also lists machines, records, settles and reopens runs, records payments, sees every
  balance, and invites and disables members. They can log or correct anyone's entry, which then
  carries the steward's name, or remove it. They can start, stop or discard anyone's timer, or change
  its start, and only they record or discard a waiting run.
- An **admin** is a steward who also gives out roles.

### Charges
- Each run's charges add up to its fuel cost, to the naira, and none is negative.
- Each minute's idling is shared equally among the people working in it, however many machines each
  of them has on.
- The rest of the fuel is the load. The members' load is that, times the claimed minutes, divided by
  the run's minutes. A minute is claimed if anyone has a machine logged in it, and it counts once.
- The members' load is shared by energy used over the whole run, which is watts times minutes. So a
  share may rise when someone else claims an empty minute.
- In a run with every minute claimed, the members' load is all of the load.
- Machine time outside a run costs nothing.
- The makerspace pays at least the unclaimed minutes' share of a run's whole fuel cost. The one
  exception is a run that was settled before this was the rule, until a steward reopens it.
- A member's share of either portion is never rounded up.
- A member's balance is their charges in the runs that are settled now, less their payments that
  aren't voided.

### Records
- No machine is claimed twice for the same minute, whether by two members or by one.
- No two runs share a minute, so no minute is paid for twice.
- Nobody records a run or an entry that hasn't ended yet.
- No correction moves an entry or a run off all of its old minutes without a warning first.
- The app never says that something was recorded when it wasn't, and one request is never saved twice.
- In My log, what someone else saves never closes a member's correction of an entry that they left
  alone.
- A settled run and its charges don't change until a steward reopens it, and nor do the entries that
  touch it.
- A run is settled with the charges that its entries give, and only if its times and charges are
  those that the steward was shown.
- A charge that was once on a member's statement never disappears from it. Each reopening leaves a
  record of the settlement that it took back, and that record never changes, even if the run is
  corrected, settled again or deleted.
- A payment says who recorded it, and is never changed or erased. A mistaken one is voided, and stays
  on the statement.

### Timers
- Nobody can take the minutes that a member is timing. While their timer is going, stopping it with
  any later end that has come, under 24 hours from its start, saves their entry.
- So a timer holds its machine from its start onward. Nobody, including its member, can start that
  machine again, save an entry on it that ends after that start, or retire it.
- Once a run is settled, no machine's timer that began before its end is still going.
- A timer or a waiting run charges nobody, and becomes at most one entry or run.
- No run ends after the generator's timer began, or shares a minute with a waiting run.
- A timer begins in the current minute by the server's clock, survives a restart and never stops by
  itself. An action from a stale screen never touches a later timer.
- Changing a start changes only that timer's start, and charges nobody.
- No timer is given a start that hasn't come yet, or that's over 12 hours ago.
- The rules above hold for a changed start too. So a machine's can't be before the end of an entry on
  it, or of a settled run, and the generator's can't be before the end of a run, recorded or waiting.

## Other rules that a user would notice
- Every time is Nigerian time (UTC+1), whatever the device's zone, and is in whole minutes. One
  person can stop at 14:30 and the next start at 14:30.
- An end that's earlier than its start is on the next day. So a run or an entry is under 24 hours,
  and a longer one is recorded in parts. Dates begin in 2020.
- A correction never guesses the date. While its times share no minute with the saved ones, or with
  a waiting run's marked ones, its form gives the new day and times and says "Check the date." Saving
  still saves what the form shows.
- Money is in whole naira, up to ₦10,000,000 at a time. The idling portion, the members' load and
  each member's two shares are rounded down, and the makerspace pays what's left over. In a minute
  with more than 16 people, each one's part of it is rounded down too, to a 720,720th.
- If nobody logged anything in a run, the makerspace pays for all of it.
- An open run that's under half claimed warns that entries may be missing, and says what the
  makerspace is paying. That includes a run with no entries, and one that's all idling.
- Working means having a machine logged. To charge for a bench's light, list it as a machine.
- Home shows the generator, then the member's own timers, then everyone else's, each oldest first.
- Stop ends a timer in the current minute, and leaves nothing in the minute that it began. A typed end
  follows the usual rules, so it can't be the start's own time. After 24 hours the end has to be
  typed, and any time beyond it is logged by hand. The entry is logged by whoever stopped it.
- Marking the generator off follows the same rules, and leaves a waiting run. Marking it on or off
  starts and stops no machine.
- "Change the start" asks only for a time, which means the latest minute with that time, up to and
  including the current one. The form shows its date and how long ago it is, by the server's clock.
  Saving the present start's time changes nothing, however old the timer is.
- A timer whose start was changed is still the same person's, and a Stop from a screen that shows the
  old start works. A typed end and the 24 hours count from the new start.
- An open form for a timer's end follows a change of its start.
- A start that's refused leaves the form open, even if the timer has gone. If records are in the way,
  the refusal names the one that ends last.
- If someone else changes a start while its form is open, the form follows, and asks before it saves
  over their change. A save from a form that hadn't heard of their change is refused.
- A waiting run's times can be corrected to any that a run could have. The run replaces all of it.
- A refusal that a timer causes says who has it, and since when. An open run's screen names the timers
  that keep it from being settled, and says that its shares leave them out.
- Disabling someone leaves their timers going, for a steward to stop.
- If the server's clock is set back, nothing can be started before the end of a record that would
  be in its way, and no timer can be stopped before its start. It works again once that time comes.
- An entry can be logged before its run is recorded, and counts as soon as it is.
- A corrected wattage applies to every open run. A settled run keeps the wattages it was settled with.
- Where a settled run's charges are from the earlier rule, in which members shared all of the load,
  and today's would give others, the explanation under them gives the earlier rule.
- A run belongs to the month in which it began, and so does an entry.
- My log opens on the month of the entry that was added last. It keeps its month until its member
  chooses another or logs time there, even if they move or remove that month's last entry.
- A correction's form closes if its entry leaves the screen. A form that has closed never opens by
  itself.
- A machine is retired, and never deleted. It then takes no new entries, and its old ones still count.
- Paying ahead leaves a credit. Reopening a run takes its charges off the balances until it's settled
  again, and the question before it says that they'll stay on record.
- A charge that was taken back, even one of ₦0, stays where it was on the statement, struck through,
  and counts for nothing. It gives the amount, the run's date and times as they were settled, and who
  reopened it on what day. Once the run is deleted it says so, and no longer links to it.
- Where a statement's charges have the same start, the standing one is on top, and then the latest to
  be taken back, even if they're from different runs.
- A run that has been reopened shows its earlier settlements, latest first: who settled and who
  reopened each, on what days, the run's times and fuel cost then, and each person's total and the
  makerspace's.
- A reopening from before these records were kept has none.
- From 360 pixels up, a run's totals and its whole note can be read without scrolling sideways.
- No machine is given another's name. People can change their own, but not to someone else's, and
  nobody is invited under a name that's taken. "The makerspace" and "The whole run" count as taken.
- Names that differ only in case or spacing are the same, and one with an invisible character is
  refused. A name that an earlier build saved stays until it's changed.
- An admin who is added by ADMIN_EMAIL is named "Admin", or else "Admin 2" and so on.
- After a save whose replies were lost, pressing again in a form that never closed is the same request.
  A form that's opened again is a new one, and so is starting, settling or disabling again once the
  first has been undone. The forms on People and Your account close when their screen is left.
- Where the page can't tell, it stops one press, says that this one wasn't sent, and leaves its form
  open. That includes a form that has been edited since such a save, or left open for a day. The next
  press is then a new request.
- A form that adds a record keeps what it suggested when it opened. If a member's balance changes
  while their payment is being typed, the form says so.
- An invitation can't be deleted once that person is in the books: they have an entry, a payment, a
  timer that's going or a charge that was taken back, they've settled or reopened a run, or a
  waiting run names them. Disable them instead.
