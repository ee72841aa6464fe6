# Notes

There are no open questions about the spec.

## Rules that always hold
### Who may see and do what
- A **visitor** sees only the sign-in form. Nobody joins without an invitation.
- A **member** sees every machine, run, entry, timer, waiting run, charge and earlier settlement, so
  that they can check a split. They see their own payments and balance, and learn nothing about
  anyone else's payments.
- A member logs, corrects and removes their own entries. They start, stop and discard their own
  timers, and change their starts. They mark the generator on or off, and if they marked it on, they
  can discard its timer or change its start.
- A **steward** can do all of that for anyone, and an entry that they save carries their name. They
  also list machines, record, settle and reopen runs, record or discard waiting runs, record payments,
  including their own, see every balance, and invite and disable members.
- An **admin** is a steward who also gives out roles. Admins can demote or disable each other.

### Charges
- Each run's charges add up to its fuel cost, to the naira, and none is negative. Machine time
  outside a run costs nothing.
- The idling portion is a percentage of the run's fuel cost. Each minute's idling is shared equally
  among the people working in it, however many machines each of them has on.
- The makerspace pays for an unclaimed minute in full, both its idling and its load, and so for all
  of a run with no entries. A minute is claimed if anyone has a machine logged in it, and it counts
  once. The one exception is a run that was settled under the earlier rule, when members shared all of
  the load, until a steward reopens it.
- The rest of the fuel is the load. The members' load is that, times the claimed minutes, divided by
  the run's minutes. They share it by the energy used over the whole run, which is watts times
  minutes. So a share may rise when someone else claims an empty minute.
- Money is in whole naira, and no member's share is ever rounded up. The idling portion, the members'
  load and each member's two shares are rounded down, and the makerspace pays what's left over. In a
  minute with over 16 people, each one's part of it is rounded down too, to a 720,720th.
- A member's balance is their charges in the runs that are settled now, less their payments that
  aren't voided. Paying ahead leaves a credit.

### Records
- No machine is claimed twice for the same minute, whether by two members or by one.
- No two runs share a minute, so no minute is paid for twice.
- Nobody records a run or an entry that hasn't ended yet.
- A run is settled with the charges that its entries give, and only if its times and charges are
  those that the steward was shown.
- A settled run, its charges and wattages, and the entries that touch it don't change until a steward
  reopens it.
- A charge that was once on a member's statement never disappears from it, even one of ₦0. Reopening
  a run takes its charges back, so they count for nothing, and leaves a record of that settlement. The
  record never changes, even if the run is corrected, settled again or deleted. No other change to a
  run or an entry leaves one, and nor did a reopening from before these records were kept.
- A payment says who recorded it, and is never changed or erased. A mistaken one is voided, and stays
  on the statement.

### Timers
- Nobody can take the minutes that a member is timing. While their timer is going, stopping it with
  any later end that has come, under 24 hours from its start, saves their entry.
- So a timer holds its machine from its start onward. Nobody, including its member, can start that
  machine again or retire it. No entry on it, and no settled run, ends after that start.
- No run, recorded or waiting, ends after the generator's timer began, and no recorded run shares a
  minute with a waiting one.
- A timer or a waiting run charges nobody, and becomes at most one entry or run.
- A timer begins in the current minute by the server's clock, survives a restart and never stops by
  itself. An action from a stale screen never touches a later timer.
- Only a timer's start can be changed, and never to one that hasn't come yet, that's over 12 hours
  ago, or that would break a rule above.

### Forms
- No correction moves an entry or a run off all of its old minutes without a warning first, and none
  guesses the date. While its times share no minute with the saved ones, or with a waiting run's marked
  ones, its form gives the new day and times and says "Check the date." It can still be saved.
- In My log, what someone else saves never closes a member's correction of an entry that they left
  alone.
- The app never says that something was recorded when it wasn't, and one request is never saved twice,
  even if its replies are lost.
  - Pressing again in a form that never closed is the same request. A form that's opened again is a
    new one, and so is starting, settling or disabling again once the first has been undone. The forms
    on People and Your account close when their screen is left.
  - Where the page can't tell, as when the form has been edited since or left open for a day, it stops
    one press. It says that the earlier try was saved and this one wasn't sent, and leaves the form
    open. The next press is a new request, and may save.

## Other rules that a user would notice
### Times and amounts
- Every time is Nigerian time (UTC+1), whatever the device's zone, and is in whole minutes. One
  person can stop at 14:30 and the next start at 14:30.
- An end that's earlier than its start is on the next day. So a run or an entry is under 24 hours,
  and a longer one is recorded in parts. Dates begin in 2020.
- A run belongs to the month in which it began, and so does an entry.
- A fuel cost or a payment is at most ₦10,000,000.

### Machines and entries
- Working means having a machine logged. To charge for a bench's light, list it as a machine.
- An entry can be logged before its run is recorded, and counts as soon as it is.
- A corrected wattage applies to every open run.
- A machine is retired, and never deleted. It then takes no new entries. Its old ones still count, and
  can be corrected to any past time, since the date may be the mistake.
- My log opens on the month of the entry that was added last. It keeps its month until its member
  chooses another or logs time there, even if they move or remove that month's last entry.

### Runs and statements
- The steward gives the idling percentage with each run. The form offers the latest run's, or 40% at
  first.
- Runs follows the latest run, whoever records it, until a month is chosen.
- A run's screen shows the cost of keeping the generator on alone in two ways: the idling by itself,
  and what each person paid while nobody else was working.
- An open run that's under half claimed warns that entries may be missing, and says what the
  makerspace is paying. That includes a run with no entries, and one that's all idling.
- Where a run was settled under the earlier rule, and today's would give other charges, the
  explanation under them gives the earlier rule.
- The question before a reopening says that the charges will stay on record. Each then stays where it
  was on its statement, struck through, with its amount, the run's date and times as they were settled,
  and who reopened it on what day. Once the run is deleted it says so, and no longer links to it. Among
  charges with the same start, even from different runs, the standing one is on top, and then the
  latest to be taken back.
- A run's screen lists its earlier settlements, latest first: who settled and who reopened each, on
  what days, the run's times and fuel cost then, and each person's total and the makerspace's.
- From 360 pixels up, a run's totals and its whole note can be read without scrolling sideways.

### Timers
- Home shows the generator, then the member's own timers, then everyone else's, each oldest first.
- Stop ends a timer in the current minute, and leaves nothing in the minute that it began. A typed end
  follows the usual rules, so it can't be the start's own time. After 24 hours the end has to be
  typed, and any time beyond it is logged by hand. The entry is logged by whoever stopped it.
- Marking the generator off follows the same rules. Marking it on or off starts and stops no machine.
- A waiting run's times can be corrected to any that a run could have. The run replaces all of it,
  including who marked it on and off.
- "Change the start" asks only for a time, which means the latest minute with that time, up to and
  including the current one. The form shows its date and how long ago it is, by the server's clock.
- Saving the present start's time changes nothing, even if it's retyped and however old the timer is.
  So moving yesterday's 10:00 to today's takes two saves, by way of another time.
- Stop, a typed end and the 24 hours count from a changed start, even on a screen that shows the old
  one. An open form for the end or the start follows the change. The one for the start asks before it
  saves over someone else's change, and is refused if it hadn't heard of it.
- A start that's refused leaves the form open, even if the timer has gone. If records are in the way,
  the refusal names the one that ends last.
- A refusal that a timer causes says who has it, and since when. An open run's screen names the timers
  that keep it from being settled, and says that its shares leave them out.
- Disabling someone leaves their timers going, and a steward can still stop or start one for them.
- If the server's clock is set back, nothing can be started before the end of a record that would
  be in its way, and no timer can be stopped before its start. It works again once that time comes.

### People and names
- No machine is given another's name. People can change their own, but not to someone else's, and
  nobody is invited under a name that's taken. "The makerspace" and "The whole run" count as taken.
- Names that differ only in case or spacing are the same, and one with an invisible character is
  refused. A name that an earlier build saved stays until it's changed.
- Every record shows people's current names, including a payment and an earlier settlement.
- An admin who is added by ADMIN_EMAIL is named "Admin", or else "Admin 2" and so on.
- An invitation can't be deleted once that person is in the books: they have an entry, a payment, a
  timer that's going or a charge that was taken back, they've settled or reopened a run, or a
  waiting run names them. Disable them instead.

### Forms
- A form that adds a record keeps what it suggested when it opened. If a member's balance changes
  while their payment is being typed, the form says so.
- A correction's form closes if its entry leaves the screen. A form that has closed never opens by
  itself.
