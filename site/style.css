@import "stet/look";

@palette { color: #c2570c; gray: warm; buttons: ink }

/* Idling, load and the makerspace's part have the same colors in every drawing. */
:root {
  --idling: light-dark(#e8920c, #f0a93a);
  --shared: light-dark(#fbe3b8, #5d4316);
  --load: light-dark(#0f6f73, #3fb4b3);
  --unclaimed: repeating-linear-gradient(135deg, var(--input) 0 2px, var(--secondary) 2px 5px);
  --radius: 0.5rem;
}

.idling { background: var(--idling) }
.shared { background: var(--shared) }
.load { background: var(--load) }
.unclaimed { background: var(--unclaimed) }
.swatch { display: inline-block; flex: none; width: 0.7em; height: 0.7em; margin-inline-end: 0.5em; border-radius: 2px }

/* The frame */
.brand svg, .welcome-mark { color: var(--idling); fill: var(--idling) }
.brand svg { background: #1c1815 }
.whoami { flex-wrap: nowrap; justify-content: space-between }
.whoami a { display: flex; align-items: center; gap: 0.5rem; min-width: 0; color: inherit; text-decoration: none }
.whoami .wide-only { overflow: hidden; text-overflow: ellipsis; white-space: nowrap }

/* Forms */
.short-form { max-width: 28rem }
.form-dialog { width: 28rem }
.form-dialog > h2 { margin-block-end: 1rem }
.pair { display: grid; grid-template-columns: 1fr 1fr; gap: 1rem }
.form-dialog form > .muted { margin-block: -0.6rem 0 }

/* A name or a link may have no space to break at. */
hgroup, td.wrap, .run-status, .alert { overflow-wrap: anywhere }
td.wrap { min-width: 5rem }

/* Tables and lists */
.flow > .stats { display: flex; flex-wrap: wrap; column-gap: 1.25rem; margin-block: 1.5rem }
.flow > .stats > div { flex: 1 1 8.25rem; min-width: min-content }
.flow > .alert { max-width: none }
.list > li:has(.person) { flex-wrap: wrap; gap: 0.5rem 0.75rem }
.person { flex: 1 1 14rem }
.person + .row { flex: 0 1 auto }
td small { display: block; color: var(--muted-foreground); font-weight: normal }
.watts { white-space: nowrap }
.payer { display: flex; align-items: center; gap: 0.6rem }
.payer .avatar { flex: none; width: 1.6rem; height: 1.6rem }
.payer-me { font-weight: 600 }
tr:has(.payer-everyone) { --row-background: var(--muted); font-weight: 600 }
.earlier td { padding-block: 0.4rem; vertical-align: top }
.earlier td:has(.shares) { flex-basis: 100%; grid-column: 1 / -1 }
.shares { display: grid; grid-template-columns: 1fr auto; gap: 0.15rem 1rem; margin: 0 }
.shares > * { margin: 0; color: inherit; font: inherit }
.shares dd { font-variant-numeric: tabular-nums; text-align: end }
.one-line { display: flex; flex-flow: row; align-items: baseline; justify-content: space-between; gap: 1rem }
.one-line > * { margin: 0 }
.row-buttons { display: flex; justify-content: end }
.month-nav { display: flex; align-items: center; gap: 0.25rem }
.month-nav h2 { margin: 0; margin-inline-end: auto }

/* What's on now */
.on-now > .row { justify-content: space-between }
.on-now > .row > h2 { margin: 0 }
.on-now .list > li { align-items: center }
.on-now li > svg { flex: none; color: var(--muted-foreground) }
.on-now .is-on > svg { color: var(--idling); fill: var(--idling) }
.on-now .is-mine > svg { color: var(--load) }
.timer { flex: 1; min-width: 0; overflow-wrap: anywhere }
.on-now .timer small { white-space: normal }
.timer-buttons { display: flex; flex: none; gap: 0.25rem }
.on-now > .row > button, .generator > button, .timer-buttons > button { min-width: 2.75rem; min-height: 2.75rem }
.machine-buttons { display: grid; grid-template-columns: 1fr 1fr; gap: 0.5rem }
.machine-buttons > button { flex-direction: column; gap: 0; min-width: 0; height: auto; min-height: 3.5rem; overflow-wrap: anywhere; white-space: normal }
.by-hand { --gap: 0.5rem }

/* A run's cost in three parts */
.split-bar { display: flex; gap: 1px; width: 90%; height: 0.65rem; overflow: hidden; border-radius: 3px }
@media (width >= 58rem) { .split-bar { min-width: 12vw } }
.legend { display: flex; flex-wrap: wrap; gap: 0.25rem 1.25rem; padding: 0; list-style: none; color: var(--muted-foreground); font-size: 0.9em }

/* Whether a run is open */
.run-status { display: flex; flex-wrap: wrap; align-items: center; gap: 0.5rem 0.75rem; padding: 0.6rem 0.9rem; border-radius: var(--radius); background: var(--secondary) }
.run-status.settled { background: var(--success-soft) }
.run-status p { flex: 1 1 14rem; max-width: none; margin: 0 }
.run-status button { background: var(--card); box-shadow: 0 0 0 1px var(--border) }
.still-going { flex-direction: column; align-items: stretch; gap: 0.25rem }

/* The timeline */
.timeline { display: grid; gap: 0.55rem; print-color-adjust: exact }
.lane { display: grid; grid-template-columns: 10rem minmax(0, 1fr); align-items: center; gap: 0.2rem 1rem }
.lane-name { line-height: 1.2; overflow-wrap: anywhere }
.lane-name small { display: block; color: var(--muted-foreground) }
.track { position: relative; height: 2rem; border-radius: 4px; background: var(--secondary) }
.track.crews { height: 2.5rem; margin-block-end: 0.4rem }
.track > div { position: absolute; inset-block: 0; display: grid; align-items: center; min-width: 2px; border-radius: 4px; box-shadow: 0 0 0 1px var(--background); container-type: inline-size }
.track span { overflow: hidden; padding-inline: 0.35rem; font-size: 0.85em; font-weight: 500; text-align: center; text-overflow: ellipsis; white-space: nowrap }
.track .idling { color: #2b1700 }
.track .load { color: light-dark(#fff, #032526) }
@container (width < 1.7rem) { .track span { display: none } }
.ticks { position: relative; grid-column: -2; height: 1.6rem; color: var(--muted-foreground); font-size: 0.8em }
.ticks span { position: absolute; padding-block-start: 0.4rem; translate: -50%; background: linear-gradient(var(--input) 0 0) top / 1px 0.3rem no-repeat }
@media (width < 40rem) {
  .timeline { padding-inline: 0.5rem }
  .lane { grid-template-columns: minmax(0, 1fr) }
  .lane-name small { display: inline; margin-inline-start: 0.5em }
}

/* Signing in */
.welcome { display: flex; flex-wrap: wrap; place-content: center; align-items: center; gap: 2rem 5rem; min-height: 100dvh; padding: 1.5rem }
.welcome > .stack { max-width: 27rem }
.welcome h1 { font-size: clamp(2rem, 6vw, 3.25rem); line-height: 1.05; letter-spacing: -0.03em }
.welcome .sign-in { margin: 0 }
.welcome-mark { width: 3rem; height: 3rem }
.welcome-rules { display: grid; gap: 0.5rem; padding: 0; list-style: none; color: var(--muted-foreground) }
.lead { font-size: 1.15rem }
.sign-in { width: 100%; max-width: 24rem; margin-inline: auto }
.signed-out { visibility: hidden }
.sign-in-again { width: 26rem; border: 0; background: none; box-shadow: none }
.sign-in-again[open] { display: grid; gap: 1rem }
.sign-in-again > .row { order: -1 }
.sign-in-again::backdrop { background: var(--background) }
