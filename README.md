# Who Ran the Generator

A web app that divides a makerspace's generator fuel among the people who worked through each power
cut. The steward lists the machines and records each run, and members log what they used and when.
Each run's screen draws it minute by minute, with who pays what for idling and for load, and what it
cost anyone who kept the generator on alone. Once the steward settles a run, its charges go on the
members' statements, against their payments.

NOTES.md has the rules, and the owner's answers to what the spec left open.

## Starting it
It's written in Stet, and needs Node 22.15 or later to run this way. Some tests need Chromium, and
one script needs Python 3.

    ADMIN_EMAIL=you@example.com ADMIN_PASSWORD=a-long-password stet run --watch
    stet prove && stet test --scripts

Open http://127.0.0.1:8081, and sign in as that admin. The server starts without those two settings,
but people join only by invitation, so nobody could sign in. List the machines, and invite members
and stewards under People. `stet run` prints each invitation's link in place of mailing it. Admins
give roles, and can demote or disable each other.

## What's proved
**Of the split** (src/split.stet), for any run and any entries:
- A run's charges add up to its fuel cost, and none is negative.
- Each person who had a machine on during the run gets one charge, and no other member does.
- Each minute's idling is shared equally by the people working in it. The claimed minutes' part of
  the load, which is all of it if every minute is claimed, is shared by the energy used inside the
  run. Shares are rounded down.
- Nobody pays more idling than they would have alone.
- The makerspace pays at least the unclaimed minutes' share of the whole fuel cost. A run that was
  settled before this was the rule isn't split again until it's reopened, so it may fall short.

**Of every mutation** (src/rules.stet), and checked again at each save:
- No machine is claimed twice for the same minute, and no two runs share a minute.
- A settled run can only be reopened, and until then no entry that touches it changes.
- Only a steward changes machines, runs, payments or someone else's entry. An entry says who saved
  it, and no machine is deleted.
- No run or entry is saved with an end that's in the future.

A saved payment can be read only for its own member or a steward. These proofs take Stet's store on
trust, and are about calls that return.

## What's only tested
- Handing the split a run's entries and wattages, and turning typed times into minutes.
- The figures for time alone, the balances, the spreadsheet and all that the page shows. Page tests
  compare them with answers that were worked out by hand.
- That a run which was settled under the earlier rule, when members shared all of the load, shows
  and explains those charges until it's reopened. That test opens src/earlier_store/, a small data
  folder which an earlier build saved.
- That valid calls are accepted, that refusals explain themselves, and that races, lost replies,
  crashes and stale screens do no harm.
- That no reply tells a member about another's payments.
- Three rules that are checked at each save, but not proved: a run is settled with the charges that
  its entries give, a payment can only be voided, and a record's member and machine exist.

test/busy_year.py gives the built server a year of runs, and the largest run that it allows.

## Where things are
- src/ is the server. Start with split.stet, then state.stet for the saved data, rules.stet and
  access.stet. After changing a saved type, run `stet accept`.
- site/ is the page, and share/ has what both sides use.

The page uses Stet's look, data tables, dialogs, menus, toasts, tooltips, avatars and icons. The
timeline is drawn by hand, since there's no part for charts. These parts were left out:
- combobox, since a makerspace's lists are short, and a plain select is quicker on a phone.
- range_slider, since entries need exact minutes, and may begin before their run.
- zoomable, since the timeline fits its width, and each bar's times are in its tooltip.
- tabs, since a run's drawing and its charges are meant to be read together.

## Putting it online
Stet's pages are experimental, and `stet doc KNOWN.pages` lists their known bugs.

For a hosting service, run `stet release --verify --target x86_64-linux-gnu` and then `stet deploy docker`, which adds a Dockerfile and out/backup. Ship everything in out/, and give it these settings. `stet doc DEPLOY BACKUPS` has the rest.
- HOST=0.0.0.0 serves other machines, and PORT is 8080 by default. HOSTS lists the names that people call it by, separated by commas, such as fuel.example.com or a router's nas.lan or nas.fritz.box. The server refuses any other, apart from an address or a local name such as localhost.
- STET_BEHIND_PROXY=https says that a proxy in front of it handles TLS. With no proxy, as on a local network, set it to `none`. Passwords and cookies then travel unencrypted.
- DATA is the folder that it saves in, which has to be on a disk that lasts. After the first start, set DATA_THERE=1, so that it won't start empty if that disk is missing. Back it up with `out/backup --from FOLDER --to NEW_FOLDER`, and never with cp.
- ADMIN_EMAIL and ADMIN_PASSWORD add an admin. Use an address that's yours, since its mail can reset the password. If no admin can sign in, a new address adds another.
- SMTP is the mail relay's HOST:PORT, and SMTP_LOGIN is user:password@HOST if it needs a login. MAIL_FROM is the sender's address, and SITE_URL is where a mail's links lead.
