@import "stet/look";

/* The blue is calm, so that amber, violet and red are left for what needs attention. */
@palette { color: #2f5fc4; gray: warm }

:root { --radius: 10px; --away: light-dark(#0b5f66, #8fdde2); --away-soft: light-dark(#dff3f4, #143638) }

.porch { padding-block-start: 12vh }
.sign-in { width: 100%; max-width: 24rem; margin-inline: auto }
.sign-in .mark { width: 2.5rem; height: 2.5rem; color: var(--primary-text) }
.signed-out { visibility: hidden }
.sign-in-again { width: 26rem; border: 0; background: none; box-shadow: none }
.sign-in-again[open] { display: grid; gap: 1rem }
.sign-in-again > .row { order: -1 }
.sign-in-again::backdrop { background: var(--background) }

label.inline { display: flex; align-items: center; gap: .5rem; white-space: nowrap; font-weight: 400 }
.with-aside { display: grid; gap: 2rem 3rem; align-items: start; grid-template-columns: minmax(0, 1fr) }
@media (min-width: 60rem) { .with-aside { grid-template-columns: minmax(0, 1fr) 24rem } }

/* Lists of items */
.items { list-style: none; margin: 0; padding: 0 }
.item { display: flex; align-items: flex-start; gap: .5rem; padding-block: .875rem }
.item + .item { border-block-start: 1px solid var(--border) }
.item > .body { flex: 1; min-width: 0; display: grid; gap: .375rem }
.open-items .item { display: grid; grid-template-columns: auto minmax(0, 1fr) auto auto; align-items: center; row-gap: .25rem }
.open-items .details { grid-column: 2 / -1; display: grid; gap: .375rem }
.title { margin: 0; font-weight: 550; overflow-wrap: anywhere }
.facts { display: flex; flex-wrap: wrap; gap: .375rem; margin: 0 }
.badge.away { background: var(--away-soft); color: var(--away) }
:is(.need, .chain) .away { white-space: normal }
.finished .title, .dropped .title { font-weight: 400 }
.dropped .title { color: var(--muted-foreground); text-decoration: line-through }
.ended-items .item { padding-block: .5rem }
.ended-items .item > .body { gap: 0 }

.tick {
  flex: none; display: grid; place-items: center; width: 1.5rem; height: 1.5rem; min-height: 0;
  margin-inline-end: .25rem; padding: 0; border: 1.5px solid var(--input); border-radius: 50%;
  color: transparent;
}
.tick svg { width: .9rem; height: .9rem; stroke-width: 3 }
button.tick:is(:hover, :focus-visible) { border-color: var(--success-mark); color: var(--success) }
.finished .tick { border: 0; background: var(--success-soft); color: var(--success) }
.dropped .tick { border: 0; background: var(--secondary); color: var(--muted-foreground) }

/* What an item is waiting for */
.strip {
  display: flex; align-items: center; gap: .5rem; width: fit-content; max-width: 100%;
  padding-inline: .625rem .125rem; border-radius: var(--radius); background: var(--secondary);
  font-size: .875rem;
}
.strip > svg { flex: none; width: .9rem; height: .9rem }
.strip p { margin: 0; padding-block: .3rem; overflow-wrap: anywhere }
.rewording { margin-inline-start: 1.375rem; max-width: calc(100% - 1.375rem) }
.ending, .rewording, .handover, .answer { background: var(--warning-soft); color: var(--warning) }
.strip p:last-child { padding-inline-end: .5rem }
.strip > button { flex: none }
.offer { background: var(--accent); color: var(--primary-text) }
.strip.good { background: var(--success-soft); color: var(--success) }

.incoming { display: grid; gap: .75rem; list-style: none; margin: 0; padding: 0 }
.incoming li { display: grid; gap: .375rem; margin: 0; border-color: var(--primary-text); overflow-wrap: anywhere }
.incoming .note { font-size: .875rem }

.picker { width: 34rem; margin-block-start: 12vh }
.picker h2 { overflow-wrap: anywhere }
.picker [role=listbox] { max-height: 45vh; overflow: auto }
.picker [role=option] { display: flex; align-items: center; gap: .75rem; padding-block: .375rem }
.choice { flex: 1; display: grid; width: 0; white-space: normal }

/* A chain is drawn like the stops on a line. */
.chain ol { list-style: none; margin: .25rem 0; padding: 0; font-size: .875rem }
.chain li { position: relative; margin: 0; padding: .125rem 0; padding-inline-start: 1.125rem; overflow-wrap: anywhere }
.chain li::before, .chain li:not(:last-child)::after { content: ""; position: absolute }
.chain li::before {
  inset-inline-start: 0; top: .5rem; z-index: 1; box-sizing: border-box; width: 9px; height: 9px;
  border: 1.5px solid var(--input); border-radius: 50%; background: var(--card);
}
.chain li::after { inset-inline-start: 4px; top: .75rem; width: 1px; height: 100%; background: var(--input) }
.chain li:last-child::before { border: 0; background: var(--primary-text) }
.waiters .item:last-child { padding-block-end: 0 }
.waiters .item > .body { gap: .125rem }

/* Check-ins */
textarea.short { min-height: 2.5rem }
.note { margin: 0; white-space: pre-line; overflow-wrap: anywhere }
.for-lead { padding: .5rem .75rem; border: 1px dashed var(--input); border-radius: var(--radius) }
.for-lead small { display: flex; align-items: center; gap: .375rem }

/* A card for each person */
.cards { display: grid; gap: 1rem; grid-template-columns: repeat(auto-fill, minmax(min(100%, 20rem), 1fr)) }
.cards > .card { align-content: start }
.who { display: flex; align-items: center; gap: .75rem }
.who > div { flex: 1; min-width: 0; overflow-wrap: anywhere }
.who h2 { margin: 0; font-size: 1rem }
.said { display: grid; gap: .375rem; padding-inline-start: .75rem; border-inline-start: 3px solid var(--accent) }
.lines { display: grid; gap: .75rem; list-style: none; margin: 0; padding: 0 }
.lines:empty { display: none }
.lines li { display: flex; gap: .625rem; margin: 0 }
.lines li > svg { flex: none; margin-block-start: .2rem; color: var(--input) }
.lines li > div { display: grid; gap: .25rem; min-width: 0; overflow-wrap: anywhere }
.lines li.finished > svg { color: var(--success) }
.lines li > div + button { flex: none; align-self: start; margin-inline-start: auto }

/* Circles and deadlocks have the same colors wherever they're shown. */
.circle { --mark: light-dark(#7c3aed, #c4a7ff); --mark-soft: light-dark(#f3edff, #2c2440) }
.deadlock { --mark: var(--destructive); --mark-soft: var(--destructive-soft) }

.circles { display: grid; gap: .5rem; max-height: 45vh; overflow: auto; list-style: none; padding: 0 }
.circles li {
  display: flex; flex-wrap: wrap; align-items: center; gap: .25rem 1rem; margin: 0;
  padding: .625rem 1rem; border-radius: var(--radius); background: var(--mark-soft);
}
.circles .fold { padding: 0 }
.fold button { flex: 1; display: flex; align-items: center; justify-content: start; gap: .5rem; padding: .5rem 1rem; color: var(--mark); font-weight: 600 }
.circles li > div { flex: 1 1 14rem }
.circles .kind { width: 4.5rem; color: var(--mark); font-weight: 600 }

/* The journal */
.day-chooser input { width: auto }
.said:empty { display: none }
.deeds li { align-items: baseline }
.deeds .badge { flex: none; justify-content: center; width: 5rem }
.deeds .title { font-weight: 400 }
