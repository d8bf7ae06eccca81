@import "stet/look";

@palette { color: #2f6b45; gray: warm }

:root {
  --radius: 10px;
  --font-heading: "Iowan Old Style", "Palatino Linotype", Palatino, Georgia, serif;
  --paper: light-dark(#f8f6ef, #151814);
}

.shell { background: var(--paper) }
.brand { font-family: var(--font-heading); font-size: 1.2rem }
.brand svg { color: var(--primary-text) }
h1 { font-size: 2rem }
h2 { font-size: 1.3rem }

/* Fields that sit side by side for as long as there's room. */
.fields { display: grid; grid-template-columns: repeat(auto-fit, minmax(9rem, 1fr)); gap: 1rem; align-items: start }
.address-lines { min-height: 5.5rem }
.name-fields { grid-template-columns: 2fr 1fr }
.size-fields { grid-template-columns: 2fr 1fr 1fr auto; gap: .5rem }
.size-fields > button { margin-top: 1.6rem }

.sign-in { width: 100%; max-width: 24rem; margin-inline: auto }
.signed-out { visibility: hidden }
.sign-in-again { width: 26rem; border: 0; background: none; box-shadow: none }
.sign-in-again[open] { display: grid; gap: 1rem }
.sign-in-again > .row { order: -1 }
.sign-in-again::backdrop { background: var(--background) }
fieldset[name=code] { display: contents }
