@import "stet/look";

/* The build works out the page's colors from this one. `stet doc PAGE-PARTS.look` has the other settings, and the classes. */
@palette { color: #2a56c6; gray: cool }

/* Every screen draws a main slot, a backup, a backup in use and a lost slot in the same colors. */
:root {
  --main: light-dark(#2a56c6, #8fb0ff);
  --backup: light-dark(#0b7268, #5fd4c4);
  --in-use: light-dark(#a85400, #fbbf4d);
  --lost: light-dark(#c22626, #ff8d8d);
}

.sign-in { width: 100%; max-width: 24rem; margin-inline: auto }
.signed-out { visibility: hidden }
.sign-in-again { width: 26rem; border: 0; background: none; box-shadow: none }
.sign-in-again[open] { display: grid; gap: 1rem }
.sign-in-again > .row { order: -1 }
.sign-in-again::backdrop { background: var(--background) }
fieldset[name=code] { display: contents }

.lobby { padding-top: 10vh }
.lobby > hgroup { display: grid; justify-items: center; text-align: center }
.lobby > hgroup svg { width: 3rem; height: 3rem; color: var(--primary-text) }
.lobby-name { font-size: 1.75rem; font-weight: 650; color: var(--foreground) }

.field-grid { display: grid; grid-template-columns: repeat(auto-fit, minmax(9rem, 1fr)); gap: 1rem }
.field-grid.alternatives { grid-template-columns: repeat(auto-fit, minmax(15rem, 1fr)) }
.obstacles { font-size: 0.875rem }
.obstacles:not(:has(li)) { display: none }

.with-aside { display: grid; grid-template-columns: minmax(0, 1fr); align-items: start; gap: 1.5rem }

@media (width >= 60rem) {
  .with-aside { grid-template-columns: minmax(0, 1fr) 22rem }
  form.with-aside > aside { position: sticky; top: 5rem }
}

.what-if { width: auto; max-width: 14rem }
.rehearsal { border: 2px dashed var(--in-use) }
dialog.roomy { width: 40rem }
dialog.plan:has(table) { width: 54rem }

/* The look narrows these for reading, but here they line up with the cards and grids around them. */
.alert, form.with-aside, form.full-width { max-width: none }

/* This has to be seen wherever the screen is scrolled to, and a dialog may cover it. */
.out-of-date { position: sticky; top: 3.25rem; z-index: 5; margin: 0; justify-content: center; border-radius: 0; font-weight: 600; background: color-mix(in srgb, var(--in-use) 15%, var(--card)) }
.out-of-date ~ main dialog::before { content: "This may be out of date."; display: block; margin-bottom: 0.75rem; font-weight: 600; color: var(--in-use) }
.unsaved:has(*) { width: min(100% - 2rem, 51rem); margin: 1.5rem auto 0 }
