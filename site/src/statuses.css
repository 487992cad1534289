.tested { --ink: light-dark(#fff, #0d2415); --paint: light-dark(#2c7342, #7ccb94) }
.covered { --ink: light-dark(#215c33, #a5e0b7); --paint: light-dark(#dcefdf, #1f3a28) }
.needs_test { --ink: light-dark(#744c00, #f0cd84); --paint: light-dark(#fbeecb, #40331a) }
.failed { --ink: light-dark(#9f1f1f, #f7b1ab); --paint: light-dark(#fbdedb, #4a211f) }

.verdict, .mark { display: inline-flex; align-items: center; color: var(--ink); background: var(--paint) }
.verdict { gap: 0.3em; padding: 0.15em 0.6em; border-radius: 1em; font-size: 0.8rem; font-weight: 600; white-space: nowrap }
.mark { justify-content: center; width: 1.3rem; height: 1.3rem; border-radius: 0.3rem; font-size: 0.8rem }

/* A yield's two versions sit together. */
.strip { display: inline-flex; flex-wrap: wrap; gap: 2px; vertical-align: middle }
.strip .mark:nth-child(even) { margin-inline-end: 5px }

.legend { display: flex; flex-wrap: wrap; gap: 0.4rem 1rem; font-size: 0.85rem; color: var(--muted-foreground) }
.legend > span { display: inline-flex; align-items: center; gap: 0.35rem }
