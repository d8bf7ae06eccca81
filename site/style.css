@import "stet/look";

@palette { color: #2f6b45; gray: warm }

:root {
  --radius: 10px;
  --font-heading: "Iowan Old Style", "Palatino Linotype", Palatino, Georgia, serif;
  --paper: light-dark(#f8f6ef, #12110f);
}

.shell { background: var(--paper) }
.brand { font-family: var(--font-heading); font-size: 1.2rem }
.brand > span { display: -webkit-box; -webkit-box-orient: vertical; -webkit-line-clamp: 2; overflow: hidden; line-height: 1.2 }
.account-link { text-decoration: none }
h1 { font-size: 2rem }
h2 { font-size: 1.35rem }
h2, h3 { font-family: var(--font-heading) }
form, form label { max-width: none }

/* What people type may have a link or a word that is wider than the screen. */
.brand, h1, h2, h3, p, small, dt, address, .packed { overflow-wrap: anywhere }

.table-card { --background: var(--card) }

/* Fields that sit side by side for as long as there's room. */
.fields { display: grid; grid-template-columns: repeat(auto-fit, minmax(9rem, 1fr)); gap: 1rem; align-items: start }
.address-lines { min-height: 5.5rem }
.name-fields { grid-template-columns: 2fr 1fr }
.size-fields { grid-template-columns: 2fr 1fr 1fr auto; gap: .5rem }
.size-fields > button { margin-top: 1.6rem }

.sign-in { width: 100%; max-width: 24rem; margin-inline: auto }
.sign-in button { width: 100% }
.signed-out { visibility: hidden }
.sign-in-again { width: 26rem; border: 0; background: none; box-shadow: none }
.sign-in-again[open] { display: grid; gap: 1rem }
.sign-in-again > .row { order: -1 }
.sign-in-again::backdrop { background: var(--background) }
fieldset[name=code] { display: contents }

/* The sale */
.welcome h1 { font-size: clamp(1.9rem, 4vw, 2.6rem) }
.welcome p { font-size: 1.05rem; max-width: 44rem; white-space: pre-line }
.sale { display: grid; grid-template-columns: minmax(0, 1fr) 17rem; gap: 1.5rem; align-items: start }
.sale > aside { order: 1; position: sticky; top: 4.5rem }
.how-it-works ol { display: grid; gap: .4rem; margin: 0; padding-inline-start: 1.2rem }
.filters { display: flex; flex-wrap: wrap; align-items: center; gap: .5rem }
.filters > input { flex: 1 1 12rem; width: auto }
.filters > select { flex: 0 1 auto; width: auto }

.listings { display: grid; grid-template-columns: repeat(auto-fill, minmax(15rem, 1fr)); gap: 1rem; margin: 0; padding: 0; list-style: none }
.listing { display: grid; grid-template-rows: auto 1fr auto; overflow: hidden; border: 1px solid var(--border); border-radius: calc(var(--radius) + 4px); background: var(--card) }
.listing > .picture { height: 9.5rem }
.listing > .about { display: grid; align-content: start; gap: .4rem; padding: .85rem .9rem .6rem }
.listing > .offer { display: grid; gap: .35rem; padding: 0 .9rem .9rem }
.listing .title { display: flex; align-items: baseline; justify-content: space-between; gap: .75rem }
.listing p { margin: 0 }
.listing h3 { font-size: 1.2rem; line-height: 1.25 }
.facts { display: flex; flex-wrap: wrap; gap: .1rem .8rem; font-size: .85rem }
.facts > span { display: inline-flex; align-items: center; gap: .3rem }
.facts svg { color: var(--muted-foreground) }
.description { color: var(--muted-foreground); font-size: .85rem }

.effect { display: flex; gap: .35rem; font-size: .85rem }
.effect svg { flex: none; margin-top: .15rem }
.offer > :last-child { margin-top: .25rem }

.picture { overflow: hidden; background: light-dark(hsl(var(--tint) 38% 90%), hsl(var(--tint) 16% 19%)) }
.picture > button, .picture > button > img { display: block; width: 100%; height: 100%; padding: 0; border-radius: 0; object-fit: cover; cursor: zoom-in }
.enlarged { width: 44rem }
.enlarged > .frame { height: 60dvh; margin-top: 1rem }
.photo-picker { display: flex; flex-wrap: wrap; align-items: center; gap: 1rem 1.25rem; text-align: start }
.photo-picker > .picture { flex: none; width: 12rem; height: 9rem; border-radius: var(--radius) }
.photo-picker > .stack { flex: 1 1 14rem }
.kind-foliage { --tint: 95 }
.kind-vine { --tint: 55 }
.kind-fern { --tint: 150 }
.kind-moss { --tint: 75 }
.kind-succulent { --tint: 28 }
.kind-flowering { --tint: 345 }

/* A box */
.carton { display: grid; grid-template-columns: repeat(var(--columns), minmax(0, 1fr)); gap: 4px; padding: 8px; border: 5px solid light-dark(#c9a36f, #7a6040); border-radius: 8px; background: light-dark(#e6cfa6, #4a3b28) }
.cell { aspect-ratio: 1; overflow: hidden; border-radius: 5px }
.cell svg { scale: 1.25; transform-origin: bottom; margin-top: 10% }
.cell:not(.free, :has(svg)) { background-image: repeating-linear-gradient(135deg, #0000 0 5px, #8882 5px 7px) }
.cell.free { border: 1.5px dashed light-dark(#b08c58, #8b7250) }
.shade-0 { background: light-dark(#cfe8c4, #2c4a2a) }
.shade-1 { background: light-dark(#f6d5dc, #55303a) }
.shade-2 { background: light-dark(#c9e4ee, #274653) }
.shade-3 { background: light-dark(#fdf3bd, #5c5622) }
.shade-4 { background: light-dark(#dfd6f2, #40365c) }
.shade-5 { background: light-dark(#fffaf0, #565650) }
.room { max-width: none; margin: .4rem 0 0; text-align: center; font-size: .85rem; text-wrap: balance }
.deadline { display: grid; align-content: start }
.deadline p { display: flex; flex-wrap: wrap; align-items: center; gap: 0 .6rem; margin: 0 }
.deadline strong { font-family: var(--font-heading); font-size: 1.5rem }
.receipt { display: grid; grid-template-columns: 1fr; gap: .3rem; margin: 0 }
.receipt > div { display: flex; justify-content: space-between; gap: 1rem }
.receipt dt { color: inherit; font-size: inherit }
.receipt dd { margin: 0; font-variant-numeric: tabular-nums }
.receipt > .total { padding-top: .4rem; border-top: 1px solid var(--border); font-weight: 700 }
.due { display: flex; flex-wrap: wrap; align-items: start; justify-content: space-between; gap: .5rem }
.due > .paid { font-size: 1rem }
.paid-line { min-height: 1.5rem; margin: .25rem 0 0; text-align: center }
.saving { margin: .4rem 0 0; font-size: .85rem }

.box { display: grid; grid-template-columns: minmax(0, 1fr) 18rem; gap: 1.25rem 2.5rem; align-items: start }
.box > header { grid-column: 1 / -1; display: flex; flex-wrap: wrap; align-items: start; justify-content: space-between; gap: .75rem; margin: 0; padding-bottom: 1rem; border-bottom: 1px solid var(--border) }
.notes h3 { font-size: 1.05rem }
.notes p, address { margin: 0; font-style: normal; white-space: pre-line }

.contents-list { container-type: inline-size; margin: 0; padding: 0; list-style: none; border-bottom: 1px solid var(--border) }
.contents-list > li { display: flex; align-items: center; gap: .25rem 1rem; margin: 0; padding: .6rem 0; border-top: 1px solid var(--border) }
.contents-list .cell { flex: none; width: 2.75rem }
.contents-list .what { display: grid; flex: 1; min-width: 0; overflow-wrap: anywhere }
.contents-list .price { min-width: 3.5rem; text-align: end; font-variant-numeric: tabular-nums }
.item-button { width: 4.75rem; text-align: end }
.contents-list:not(:has(button)) .item-button { display: none }
.wait { display: grid; gap: .2rem; width: 10rem; --bar: var(--success-mark) }
.wait.shortest { --bar: var(--warning-mark); font-weight: 600 }
.track { height: 6px; border-radius: 3px; background: var(--secondary) }
.track > span { display: block; height: 100%; border-radius: inherit; background: var(--bar) }

/* This goes by the list's own width, since the box's drawing may be beside it. */
@container (max-width: 37rem) {
  .contents-list > li { display: grid; grid-template-columns: auto minmax(0, 1fr) auto; column-gap: .75rem }
  .contents-list .cell { grid-row: span 2 }
  .contents-list .price { grid-area: 1 / 3 }
  .wait { width: auto }
  .item-button { grid-area: 2 / 3 }
}

.past-box { padding-block: .4rem }
.past-box > summary { display: flex; flex-wrap: wrap; align-items: center; gap: .25rem .75rem }
.past-box .names { flex: 1 1 6rem; min-width: 0; overflow: hidden; text-overflow: ellipsis; white-space: nowrap }
.past-box > .box { padding-block: .75rem }

/* The maker's queue */
.queue { display: grid; gap: .6rem; margin: 0; padding: 0; list-style: none }
.queue > li > h2 { margin: 1rem 0 .5rem }
.queued { display: grid; grid-template-columns: 6rem minmax(0, 1fr) 15rem minmax(15rem, auto); align-items: center; gap: .5rem 1.25rem; padding: .9rem 1rem }
.queued > .actions { justify-content: end }
.queued .carton { gap: 2px; padding: 3px; border-width: 3px }
.queued .cell { border-radius: 2px; border-width: 1px }
.who h3, .when p { display: flex; flex-wrap: wrap; align-items: center; gap: 0 .5rem }
.who h3 { font-size: 1.2rem }
.who .badge { font-family: var(--font-sans) }
.who p, .when p { margin: 0 }
.buyer-account { display: flex; flex-wrap: wrap; align-items: center; gap: 0 .5rem }
.badges { gap: 0 .5rem }
.reference { font-family: ui-monospace, monospace; letter-spacing: .05em; white-space: nowrap }
.packed { margin: 0; padding-inline-start: 1.1rem }
.tracking { align-items: end }

/* Balances */
.buyer-search input { width: 20rem; max-width: 100% }
.entry-form { max-width: 32rem }
.balance { display: grid; gap: .4rem; max-width: 22rem }
.notes .balance { margin-bottom: .75rem }
.balance small { display: block }
.bottom-line { margin: 0; font-family: var(--font-heading); font-size: 1.5rem; font-weight: 700 }

@media screen {
  .print-only { display: none }
}

@media print {
  .screen-only { display: none }

  /* A slip is read days later, so it keeps its dates and drops what counts down to them. */
  .slip .deadline .badge, .slip .track { display: none }
  .shell { background: none }
}

@media (max-width: 66rem) {
  .queued { grid-template-columns: 4.5rem minmax(0, 1fr) auto; column-gap: .75rem }
  .queued > .who { grid-column: 2 / -1 }
  .queued > .when { grid-column: 1 / 3 }
}

/* The staff's links only fit across a tablet without their icons. */
@media (48rem < width <= 62rem) {
  .shell > header nav { flex-shrink: 0 }
  .shell > header nav:has(a:nth-child(5)) svg { display: none }
}

@media (max-width: 52rem) {
  .box { grid-template-columns: minmax(0, 1fr) }
  .box .carton { max-width: 20rem; margin-inline: auto }
  .sale { grid-template-columns: minmax(0, 1fr) }
  .sale > aside { position: static }
  .sale > .box-panel { order: 0; display: grid; grid-template-columns: 8rem 1fr; gap: .5rem 1rem }
  .box-panel > .wide-only { display: none }
  .box-panel > .drawing { grid-row: span 2 }
}

@media (max-width: 40rem) {
  .queued > .when, .queued > .actions { grid-column: 1 / -1 }
  .listing { grid-template: "picture about" 1fr "offer offer" auto / 6.5rem 1fr; gap: .6rem 0 }
  .listing > .picture { grid-area: picture; height: 5.7rem; margin: .9rem 0 0 .9rem; border-radius: var(--radius) }
  .listing > .about { padding-bottom: 0 }
  .listing > .offer { grid-area: offer }
}
