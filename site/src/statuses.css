.tested { --ink: var(--card); --paint: var(--success) }
.covered { --ink: var(--success); --paint: var(--success-soft) }
.needs_test { --ink: var(--warning); --paint: var(--warning-soft) }
.failed { --ink: var(--destructive); --paint: var(--destructive-soft) }

.verdict, .mark { display: inline-flex; align-items: center; color: var(--ink); background: var(--paint) }
.verdict { gap: 0.3em; padding: 0.15em 0.6em; border-radius: 1em; font-size: 0.8rem; font-weight: 600; white-space: nowrap }
.mark { justify-content: center; width: 1.3rem; height: 1.3rem; border-radius: 0.3rem; font-size: 0.8rem }

/* A yield's two versions sit together. */
.strip { display: inline-flex; flex-wrap: wrap; gap: 2px; vertical-align: middle }
.strip .mark:nth-child(even) { margin-inline-end: 5px }

.legend { display: flex; flex-wrap: wrap; gap: 0.4rem 1rem; font-size: 0.85rem; color: var(--muted-foreground) }
.legend > span { display: inline-flex; align-items: center; gap: 0.35rem }
