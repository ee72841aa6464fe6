# Who Ran the Generator

This web app divides a makerspace's generator fuel among the people who worked through each power
cut. A steward lists the machines and records each run of the generator, and members log what they
used and when. Part of the fuel only keeps the generator idling, and that's shared by whoever was
working each minute. The rest is shared by the energy that their machines used, and the makerspace
pays for the minutes that nobody claims. Once a steward settles a run, its charges go on the members'
statements, against their payments.

It can all be timed as it happens, too. On Home, members start and stop machines, and mark the
generator on and off. A machine's timer becomes an entry. The generator's becomes a waiting run, to
which a steward adds the fuel cost. If a timer was started late or early, its menu has "Change the
start".

NOTES.md has the rules in full.

## From an empty server to a settled run
The app is written in Stet, and needs Node 22.15 or later to run this way. Start it in this folder:

    ADMIN_EMAIL=you@example.com ADMIN_PASSWORD=a-long-password stet run --watch

It saves in the folder data/, and starts empty if that isn't there. The two settings add an admin, who
can do all that a steward can. People join only by invitation, so without them nobody could sign in.

1. Open http://127.0.0.1:8081, and sign in with that email address and password.
2. Under **Machines**, press **Add a machine**, and add a Lathe of 1500 watts. Add a Drill of 500 too.
3. Under **People**, invite Ada at ada@example.com, and Bayo at bayo@example.com. `stet run` prints
   each invitation's link in place of mailing it. You don't need the links here, since a steward can
   log time for anyone.
4. Under **Runs**, press **Record a run**. Give it yesterday's date, from 10:00 until 14:00, and a fuel
   cost of 12000. Leave the idling portion at 40%, and press **Record**.
5. On the run's screen, press **Log machine time**, and log Ada on the lathe from 10:00 until 12:00.
   Then log Bayo on the drill from 11:00 until 13:00. "Who pays what" now shows these amounts:

   | Who            | Kept it on alone | Idling | Load   | Pays    |
   |----------------|------------------|--------|--------|---------|
   | Ada            | ₦1,200 for 1 h   | ₦1,800 | ₦4,050 | ₦5,850  |
   | Bayo           | ₦1,200 for 1 h   | ₦1,800 | ₦1,350 | ₦3,150  |
   | The makerspace | –                | ₦1,200 | ₦1,800 | ₦3,000  |
   | The whole run  | –                | ₦4,800 | ₦7,200 | ₦12,000 |

6. Press **Settle the run**, and then **Settle**. **Balances** now shows ₦9,000 to collect from 2
   members, which is ₦5,850 from Ada and ₦3,150 from Bayo.

An hour of that run costs ₦1,200 of idling and ₦1,800 of load. Ada and Bayo each pay for an hour's
idling alone, and for half of the hour that they shared. Nobody claimed the last hour, so the
makerspace pays for it. The other three hours' load is ₦5,400, and Ada pays three quarters of that,
since she used 3 kWh and Bayo used 1 kWh.

## What's proved
`stet prove` shows that the following hold for every input.

**The split is right.** A run's charges add up to its fuel cost, and none is negative. An open run's
bill comes from exactly the entries that overlap it, at the listed wattages, and shares the idling and
the load as above, rounded down. Nobody pays more idling than they would have alone, and the makerspace
pays at least the unclaimed minutes' share. A settled run shows the bill that it was settled with, which
may be from before that last rule.

**The books add up, and lose nothing.** A new entry, run or payment is saved with the member, machine,
times and amounts that were sent. A balance is the member's settled charges, less their payments that
aren't voided, and their statement adds up to it. A settled run and its entries don't change until it's
reopened, and its charges then stay on record and on the statements. A payment can be voided, but
never edited or erased.

**No minute is taken twice.** No machine is claimed twice for the same minute, no two runs share one,
and nothing is recorded before it has ended. While a member's timer is going, they can stop it with
any later end that has come, under 24 hours from its start, and that saves one entry. Starting or
discarding a timer, or changing its start, charges nobody. A changed start is never in the future or
over 12 hours ago.

**Access is limited, and payments are private.** Only a steward changes machines, runs, payments, or
someone else's entry, name or machine timer. Nothing that a member can look up, including the
spreadsheet, depends on anyone else's payments. That proof goes by a list of today's queries in
src/privacy.stet, and doesn't cover how long a reply takes.

These proofs trust Stet to store the data, and to say who is signed in. They're about the server and
not the page, and say nothing about a call that crashes or never ends. The rules in src/rules.stet are
also checked at each save. They don't cover what an earlier build saved, which a new build checks as
it starts, but only for clashes and for missing members and machines.

## What's only tested
`stet test --scripts` runs the tests. Some need Chromium, and one script needs Python 3.

- It's only tested that most valid changes are accepted, and that a correction or a wattage is saved
  as it was sent. Generated calls go to the server and to a plain model of the rules, which must agree.
- Everything on the page is only tested, including its forms, warnings and narrow layouts. So are the
  spreadsheet's cells, a statement's words, dates, order and line for each payment, and which runs and
  timers a screen lists.
- Signing in, invitations, roles and which names count as the same are only tested. So is the rule that
  no reply to a save tells a member of another's payments, and no reply gives them another's email
  address.
- Tests try races, lost replies, crashes and stale screens, and open data that two earlier builds saved.
- Speed is tested with 20,000 entries in a day, and on the built server with a year of runs and the
  largest run that it allows.

## Limits
- **A member's entries aren't limited.** A script could log every minute of every machine, and with
  30,000 entries in a run, its screen is sent 11 MB. Everyone is invited, and can be disabled, but a
  steward would have to remove those entries one by one.
- **A name that differs only by a look-alike letter is accepted,** such as a Cyrillic А, or a capital
  I for an l.
- **The check for invisible characters goes by Unicode, and fonts differ.** It refuses six blanks such
  as U+FFFC, which src/names.stet lists, and those that Unicode says to ignore, except a joiner inside
  a Persian or Indic word. Any other is accepted, even if some font draws it as nothing, as with the
  unassigned U+FB37.
- **A typed end can be refused without a word** if the start is changed to that minute just then.
  Saving again says why.
- **My log keeps its page number** when the month changes.
- **Inviting someone again sets their role again,** and is refused while they're disabled.
- **Only the server's log tells of an invitation that couldn't be delivered.**
- **Once a run has been reopened, a release from before reopenings were recorded won't start** on that
  data, unless it's told to drop those records (`stet doc STORE-MIGRATIONS.back`).
- **Nor will a release from before timers, while anything is on or waiting.** Stop every timer, and
  record or discard the waiting runs, before you go back to one.

## Where things are
The server is in src/, the page is in site/, and share/ has what both use. Start with src/split.stet,
and then read state.stet for the saved data, rules.stet and access.stet. AGENTS.md says where the tests
are, and what to keep up as you change the code.

The page uses Stet's look, data tables, dialogs, menus, toasts, tooltips, avatars and icons. The
timeline is drawn by hand, since there's no part for charts. These parts were left out:
- combobox, since a makerspace's lists are short, and a plain select is quicker on a phone.
- range_slider, since entries need exact minutes, and may begin before their run.
- zoomable, since the timeline fits its width, and each bar's times are in its tooltip.
- tabs, since a run's drawing and its charges are meant to be read together.
- relative_time, since it goes by the device's clock, and a timer goes by the server's.

## Putting it online
Stet's pages are experimental, and `stet doc KNOWN.pages` lists their known bugs.

For a hosting service, run `stet release --verify --target x86_64-linux-gnu` and then `stet deploy docker`, which adds a Dockerfile and out/backup. Ship everything in out/, and give it these settings. `stet doc DEPLOY BACKUPS` has the rest.
- HOST=0.0.0.0 serves other machines, and PORT is 8080 by default. HOSTS lists the names that people call it by, separated by commas, such as fuel.example.com or a router's nas.lan or nas.fritz.box. The server refuses any other, apart from an address or a local name such as localhost.
- STET_BEHIND_PROXY=https says that a proxy in front of it handles TLS. With no proxy, as on a local network, set it to `none`. Passwords and cookies then travel unencrypted.
- DATA is the folder that it saves in, which has to be on a disk that lasts. After the first start, set DATA_THERE=1, so that it won't start empty if that disk is missing. Back it up with `out/backup --from FOLDER --to NEW_FOLDER`, and never with cp.
- ADMIN_EMAIL and ADMIN_PASSWORD add an admin. Use an address that's yours, since its mail can reset the password. If no admin can sign in, a new address adds another.
- SMTP is the mail relay's HOST:PORT, and SMTP_LOGIN is user:password@HOST if it needs a login. MAIL_FROM is the sender's address, and SITE_URL is where a mail's links lead.
