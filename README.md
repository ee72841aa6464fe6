# Who Ran the Generator

A web app that divides a makerspace's generator fuel among the people who worked through each power
cut. The steward lists the machines and records each run, and members log what they used and when.
Each run's screen draws it minute by minute, with who pays what for idling and for load, and what it
cost anyone who kept the generator on alone. Once the steward settles a run, its charges go on the
members' statements, against their payments. If it's reopened, they stay there, struck through, and
the run's screen shows how it was settled before.

It can all be timed as it happens, too. Home shows what's on now, and members start and stop machines
there, and mark the generator on and off. A machine's timer becomes an entry. The generator's becomes
a waiting run, to which a steward adds the fuel cost. If a timer was started late or early, its menu
has "Change the start".

NOTES.md has the rules.

## Starting it
It's written in Stet, and needs Node 22.15 or later to run this way. Some tests need Chromium, and
one script needs Python 3.

    ADMIN_EMAIL=you@example.com ADMIN_PASSWORD=a-long-password stet run --watch
    stet prove && stet test --scripts

Open http://127.0.0.1:8081, and sign in as that admin. The server starts without those two settings,
but people join only by invitation, so nobody could sign in. List the machines, and invite members
and stewards under People. `stet run` prints each invitation's link in place of mailing it. Admins
give roles, and can demote or disable each other.

## What's proved
**Of the split** (src/split.stet), for any run and any entries:
- A run's charges add up to its fuel cost, and none is negative.
- Each member with an entry in the run gets one charge, and no other member does. A timer that's
  still going isn't an entry yet.
- Idling is the run's set percentage of its fuel cost. Each minute's idling is shared equally by the
  people working in it.
- The rest of the fuel cost is the load. Members pay the claimed minutes' part of it, and share that
  by the energy that they used during the run.
- Shares are rounded down. In a minute with over 16 people, so is each person's part of that minute.
- Nobody pays more idling than they would have alone.
- A charge says how many minutes its member worked, and how many of those they worked alone. The cost
  of keeping the generator on alone is all the idling of their minutes alone, rounded down. It's part
  of their idling, and never an extra.
- The makerspace pays at least the unclaimed minutes' share of the whole fuel cost. A run that was
  settled before this was the rule isn't split again until it's reopened, so it may fall short.

**Of what a run's screen is sent** (src/billing.stet and src/reports.stet):
- An open run's bill is the split of exactly the entries that overlap it. Each counts once, for its
  own member, at its machine's listed wattage. The unclaimed minutes are those that no entry covers.
- A settled run's bill is the one that was saved when it was settled.
- The screen gets all of that run's earlier settlements and no other run's, latest first, with the
  times, fuel cost and totals that were recorded. The names and days beside them are only tested.

**Of balances** (src/balances.stet):
- A balance is the member's charges in settled runs, less their payments that aren't voided. A
  statement's lines add up to it, and each shows the running total. That each payment has a line of
  its own, even once it's voided, is only tested.
- A statement has a line for the member's charge in each settled run, and for each charge of theirs
  that was taken back. One that was taken back counts for nothing, and has the amount and times that
  were recorded, and who reopened the run and when. It links to the run until that's deleted. No such
  line is made up.
- A member gets their own statement and is refused anyone else's. A steward gets anyone's, and a list
  that has each person once.

**Of new records:** a new entry, run or payment is saved with the member, machine, times and amounts
that the server was sent. The times are read on a Nigerian clock. Saving a correction or a machine's
wattage as it was sent is only tested.

**Of timers** (src/timers.stet, src/generator.stet and src/runs.stet):
- While a machine's timer is going, its member or a steward can stop it with any later end that has
  come, under 24 hours from its start. That saves one entry, for that member and machine, from that
  start to that end, under the name of whoever stopped it. Anyone can mark the generator off likewise.
- Stopping or discarding removes just the timer whose id was sent. That a later timer gets a new id,
  so that a screen which is out of date can't stop, discard or change it, is only tested.
- A timer leaves at most one entry or waiting run, and recording a waiting run replaces it with one
  run.
- Starting or discarding a timer changes nothing else, and marking the generator off only adds a
  waiting run. So they charge nobody, since bills and balances come from the records above.
- Changing a timer's start changes nothing else, so it charges nobody either. The new start has the
  time that was sent, isn't in the future, and is at most 12 hours ago. A refusal changes nothing, and
  nor does sending the start's own time, however old the timer is.
- A machine's timer can be given any start in the last 12 hours by its member or a steward, unless an
  entry on that machine or a settled run ends after that start.
- The generator's can be given one by whoever marked it on or a steward, unless a run ends after that
  start, recorded or waiting. Both of these assume that nobody has changed the start since they saw it.

**Of every change to the saved data** (src/rules.stet), and checked again at each save:
- No machine is claimed twice for the same minute, and no two runs share a minute.
- A run is settled with the charges that its entries give, and with the wattages that they used.
- A settled run can only be reopened, and until then no entry that touches it changes.
- Reopening a run records its settlement, times and fuel cost, and who reopened it and when. Nothing
  else adds such a record, and none is ever changed or removed. So no settled charge is ever lost.
- A payment is never edited or erased, and can be voided only once. It says who recorded it, and who
  voided it.
- Only a steward changes machines, runs, payments, or someone else's entry or name. An entry says who
  saved it.
- An entry's member and machine exist, and so does a payment's member. No machine is deleted, and a
  retired one takes no new entries.
- No run or entry is saved with an end that's in the future.
- A timer begins in the current minute. Only its start ever changes, and never to one that hasn't
  come or is over 12 hours ago.
- While a machine's timer is going, its member exists and its machine isn't retired. No entry on that
  machine, and no settled run, ends after its start.
- No run ends after the generator's timer began, or shares a minute with a waiting run.
- Only a steward touches someone else's machine timer, or removes a waiting run.
- Only a steward, or whoever marked the generator on, discards its timer or changes its start. Anyone
  may mark it off, and a waiting run says who marked it on and off.
- A person's name is only saved once it has been checked against everyone else's. Which names count
  as the same is only tested.

**Of privacy** (src/privacy.stet and src/main.stet):
- Nothing that a member can look up, including the spreadsheet, depends on anyone else's payments,
  even when it's refused. The replies to saves are only tested, and how long a reply takes isn't covered.
- That proof goes by a list of queries, which has all of today's that read the books. A query that was
  left off the list could give away that someone has paid, so src/access.tests tests every query too.
- A payment's amount and note can be read only for its own member or a steward, or by the checks in
  src/rules.stet, which show them to nobody.

These proofs trust Stet to store the data, and to say who is signed in. They're about the server, and
not the page, and say nothing about a call that crashes or never ends. The rules about changes don't
cover what an earlier build saved. A new build checks that as it starts, but only for clashes,
including those with timers and waiting runs, and for missing members and machines.

## What's only tested
- That valid changes are accepted, that a correction saves what was sent, and which runs a month
  lists. src/model.tests sends generated calls to the server and to a plain model of the rules, and
  compares every bill, balance, charge on a statement and earlier settlement after each one. A second
  test there adds timers, changes of start, waiting runs and the passing of time.
- That a free machine can be started, which timers Home and a run's screen list and in what order, and
  that the page sends the timer that it showed.
- That the form for a start is filled in with the present one, and says what date a time means and
  how long ago, even on a phone whose clock is wrong. Which record a refused start names, and that a
  late change doesn't undo a newer one.
- That data from before timers opens with nothing on, and with the same bills and statements. That
  test opens src/store_before_timers/, which the build before them saved.
- The spreadsheet's cells, a run's figures in a list, a statement's dates, words and order, and all
  that the page shows. Tests compare them with answers that were worked out by hand.
- That a run which was settled under the earlier rule, when members shared all of the load, shows
  and explains those charges until it's reopened, and that they then stay on record. That test opens
  src/earlier_store/, a small data folder which an earlier build saved.
- Signing in, invitations and roles, and that nobody who is in the books has their invitation deleted.
- That a name which looks like another person's or machine's is refused, with each character that
  Unicode counts as a space or says to ignore, and six more that it defines as blank.
- That a correction warns just when its times share no minute with the old ones, in each form that
  has them.
- That My log keeps its month and an open correction while others save, and that a form which has
  closed stays closed.
- That a form which adds a record doesn't change under its user, and that Settle is stopped if the
  run's times or charges have changed.
- That a run's screen, the runs, the balances and a statement need no sideways scrolling, with the
  longest names and notes and the largest amounts. That's at 16 widths from 360 pixels up, in Chromium.
- That a day with 20,000 entries doesn't hold up the rules, the check at a start or that day's run,
  and that 1,000 timers and 20,000 waiting runs don't hold up that check or Home's queries.
- That after lost replies, pressing again in a form that never closed saves it once, and whatever is
  really done a second time is saved again. src/requests.tests lists the forms and buttons that it tries.
- That refusals explain themselves, and that races, lost replies, crashes and stale screens do no harm.
- That no mutation's reply tells a member about another's payments, and that no reply gives them
  another's email address.

test/busy_year.py gives the built server a year of runs, and the largest run that it allows, and
reopens them all, with a timer on every machine whose start it has changed. test/play.sh opens the
first screen in Chromium, and gives it one try.

## Limits
- **A member's entries aren't limited.** A script could log every minute of every machine, and with
  30,000 entries in a run, its screen is sent 11 MB. Everyone is invited, and can be disabled, but a
  steward would have to remove those entries one by one.
- **A name that differs only by a look-alike letter is accepted,** such as a Cyrillic А, or a capital
  I for an l.
- **The check for invisible characters goes by Unicode, and fonts differ.** It refuses six blanks such
  as U+FFFC, which src/names.stet lists, and those that Unicode says to ignore, except a joiner inside
  a Persian or Indic word. Any other is accepted, even if some font draws it as nothing, as with the
  unassigned U+FB37.
- **A typed end can be refused without a word** if the start is changed to that minute just then.
  Saving again says why.
- **My log keeps its page number** when the month changes.
- **Inviting someone again sets their role again,** and is refused while they're disabled.
- **Only the server's log tells of an invitation that couldn't be delivered.**
- **Once a run has been reopened, a release from before reopenings were recorded won't start** on that
  data, unless it's told to drop those records (`stet doc STORE-MIGRATIONS.back`).
- **Nor will a release from before timers, while anything is on or waiting.** Stop every timer, and
  record or discard the waiting runs, before you go back to one.

## Where things are
- src/ is the server. Start with split.stet, then state.stet for the saved data, rules.stet and
  access.stet. A file that ends in _proofs has the terms and lemmas for the claims in its namesake.
  After changing a saved type, run `stet accept`.
- site/ is the page, and share/ has what both sides use.

The page uses Stet's look, data tables, dialogs, menus, toasts, tooltips, avatars and icons. The
timeline is drawn by hand, since there's no part for charts. These parts were left out:
- combobox, since a makerspace's lists are short, and a plain select is quicker on a phone.
- range_slider, since entries need exact minutes, and may begin before their run.
- zoomable, since the timeline fits its width, and each bar's times are in its tooltip.
- tabs, since a run's drawing and its charges are meant to be read together.
- relative_time, since it goes by the device's clock, and a timer goes by the server's.

## Putting it online
Stet's pages are experimental, and `stet doc KNOWN.pages` lists their known bugs.

For a hosting service, run `stet release --verify --target x86_64-linux-gnu` and then `stet deploy docker`, which adds a Dockerfile and out/backup. Ship everything in out/, and give it these settings. `stet doc DEPLOY BACKUPS` has the rest.
- HOST=0.0.0.0 serves other machines, and PORT is 8080 by default. HOSTS lists the names that people call it by, separated by commas, such as fuel.example.com or a router's nas.lan or nas.fritz.box. The server refuses any other, apart from an address or a local name such as localhost.
- STET_BEHIND_PROXY=https says that a proxy in front of it handles TLS. With no proxy, as on a local network, set it to `none`. Passwords and cookies then travel unencrypted.
- DATA is the folder that it saves in, which has to be on a disk that lasts. After the first start, set DATA_THERE=1, so that it won't start empty if that disk is missing. Back it up with `out/backup --from FOLDER --to NEW_FOLDER`, and never with cp.
- ADMIN_EMAIL and ADMIN_PASSWORD add an admin. Use an address that's yours, since its mail can reset the password. If no admin can sign in, a new address adds another.
- SMTP is the mail relay's HOST:PORT, and SMTP_LOGIN is user:password@HOST if it needs a login. MAIL_FROM is the sender's address, and SITE_URL is where a mail's links lead.
