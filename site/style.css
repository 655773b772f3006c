@import "stet/look";

@palette { color: #1f5fa8; gray: cool }

/* It's often used on a tablet, standing up. */
:root { --font-size: 15px }

/* Red, amber and green are kept for the state of the count, and mean the same on every screen. */
:root { --lamp-red: #ff9285; --lamp-amber: #fcc74d }

/* A panel that shows the verdict. It's dark in both themes, like a lamp on a console. */
.signal { --panel: #14243a; --lamp: #fff; background: var(--panel); color: #eef3f9 }
.signal[data-verdict=clear] { --panel: #11633a }
.signal[data-verdict=unsigned] { --lamp: var(--lamp-amber) }
.signal[data-verdict=unbalanced] { --lamp: var(--lamp-red) }
.signal[data-verdict=unknown] {
  --panel: repeating-linear-gradient(135deg, #33383f 0 24px, #3c424a 24px 48px);
}

.statement h1 {
  display: flex;
  gap: 0.25em;
  align-items: center;
  margin: 0;
  color: var(--lamp);
  font-size: var(--headline-size);
  font-weight: 800;
  line-height: 1.1;
  text-transform: uppercase;
}
.statement h1 svg { flex: none; width: 0.95em; height: 0.95em }
.statement p { margin-top: 0.5em; font-size: 1.1em }

.pieces { flex: none; min-width: 2rem; font-size: 1.375rem; font-variant-numeric: tabular-nums; text-align: center }
.item-name { color: inherit; font-weight: 600; overflow-wrap: anywhere }
a.item-name:not(:hover) { text-decoration: none }
.with-icon { display: inline-flex; gap: 0.5rem; align-items: center }
.with-icon > svg { flex: none; color: var(--muted-foreground) }
p.alert { max-width: none }
p.empty { max-width: none; padding-block: 1.5rem; border: 1px dashed var(--border); border-radius: 0.75rem }
.plain-page { padding-top: 4rem }
.short-form { max-width: 28rem }

/* A dialog would otherwise take these from the table cell that opens it. */
dialog { text-align: start; white-space: normal; overflow-wrap: anywhere }

.sign-in { width: 100%; max-width: 24rem; margin-inline: auto }
.signed-out { visibility: hidden }
.sign-in-again { width: 26rem; border: 0; background: none; box-shadow: none }
.sign-in-again[open] { display: grid; gap: 1rem }
.sign-in-again > .row { order: -1 }
.sign-in-again::backdrop { background: var(--background) }
