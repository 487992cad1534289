@import "stet/look";

/* Paprika on warm paper, with a cookbook's headings. */
@palette { color: #a8431f; gray: warm }

:root {
  --font-heading: "Iowan Old Style", "Palatino Linotype", Palatino, Charter, Georgia, serif;
}

h2 { font-family: var(--font-heading); font-size: 1.3rem }
.brand { font-family: var(--font-heading); font-size: 1.2rem }
.account { display: flex; align-items: center; gap: 0.5rem; color: inherit; text-decoration: none }

/* These hold people's own words, which may be wider than a phone. */
h1, hgroup, .recipe, .gauges, .alert { overflow-wrap: anywhere }

/* These cards space their parts with a gap. */
:where(.teaser, .recipe, .panel, .welcome) > * { margin-block: 0 }
.short-form { max-width: 28rem }

.welcome { display: grid; justify-items: center; gap: 0.75rem; margin-block: 5vh 2rem; text-align: center }
.welcome > svg { width: 3rem; height: 3rem; color: var(--primary-text) }
.welcome h1 { font-size: 2.6rem }
.welcome .headnote { max-width: 28rem; color: var(--muted-foreground) }
.sign-in { width: 100%; max-width: 24rem; margin-inline: auto }
.signed-out { visibility: hidden }
.sign-in-again { width: 26rem; border: 0; background: none; box-shadow: none }
.sign-in-again[open] { display: grid; gap: 1rem }
.sign-in-again > .row { order: -1 }
.sign-in-again::backdrop { background: var(--background) }
fieldset[name=code] { display: contents }

/* Recipes and their versions */
.recipe-title { font-family: var(--font-heading); font-size: 1.1rem }
.versions .yield { white-space: normal }
.versions td small { display: block }
.version { display: grid; justify-items: start; gap: 0.2rem; padding: 0.45rem 0.5rem; border-radius: var(--radius) }
.versions td:has(.version) { padding: 0.25rem }
a.version { color: inherit; text-decoration: none }
a.version:hover { background: var(--muted) }
a.version[aria-current] { background: var(--card); box-shadow: inset 0 0 0 2px var(--primary) }
.yield-controls { --gap: 0.6rem }
.hint { font-size: 0.85rem }

.board { display: grid; gap: 2rem; align-items: start; grid-template-columns: minmax(0, 1fr) }
@media (width >= 62rem) { .board { grid-template-columns: 25rem minmax(0, 1fr) } }

.panel { display: grid; gap: 1rem; grid-template-columns: minmax(0, 1fr) }
.panel > header { display: flex; flex-wrap: wrap; justify-content: space-between; align-items: start; gap: 1rem }
.panel > header > hgroup { flex: 1 1 18rem }
.panel h2 { display: flex; flex-wrap: wrap; align-items: center; gap: 0.25rem 0.75rem; font-size: 1.4rem }
.panel h2 span { font-family: var(--font-sans) }
.eyebrow { margin-top: 0.5rem; font: 600 0.75rem var(--font-sans); letter-spacing: 0.06em; text-transform: uppercase; color: var(--muted-foreground) }
.gauges { display: grid; gap: 1.25rem; margin: 0; padding: 0; list-style: none }
.measured { font-weight: 600 }
.adjusted { display: block; font-weight: 400; white-space: normal; color: var(--primary-text) }
.suggestion p { flex: 1 1 16rem; margin: 0 }
.suggestion button { border: 1px solid var(--input); background: var(--card) }

/* Only the list scrolls, so the status and the buttons stay in sight. */
.adjusting { width: 36rem }
.adjusting[open], .adjust-form { display: flex; flex-direction: column; min-height: 0 }
.adjust-form { gap: 0.75rem; overflow-wrap: anywhere }
.adjust-form > * { margin-block: 0 }
.adjust-form ul { min-height: 6rem; padding: 0 0.25rem; margin-inline: -0.25rem; overflow-y: auto; border-block: 1px solid var(--border); list-style: none }
.adjust-form li { display: flex; flex-wrap: wrap; align-items: center; gap: 0.4rem 0.5rem; margin: 0; padding-block: 0.6rem }
.adjust-form li > :first-child { flex: 1 }
.adjust-form small { display: block }
.amount-fields { display: grid; gap: 0.4rem; width: 6.5rem }
.in-cups .amount-fields { width: 100%; grid-template-columns: repeat(4, minmax(0, 1fr)) }
.amount-fields :is(input, select, label) { width: 100%; min-width: 0; white-space: nowrap }
.forecast { flex: none; min-height: 4.25rem }
@media (width < 34rem) { .in-cups .amount-fields { grid-template-columns: 1fr 1fr } }

/* The editor */
.editing { display: grid; gap: 2.5rem; align-items: start; grid-template-columns: minmax(0, 1fr) }
@media (width >= 72rem) {
  .editing { grid-template-columns: minmax(0, 1fr) 23rem }
  .preview { position: sticky; top: 5rem }
}

.editor { display: grid; gap: 2rem; grid-template-columns: minmax(0, 1fr) }
.editor :is(input, select, textarea) { width: 100%; min-width: 0; max-width: none; scroll-margin-top: 7rem }
.editor label.input { white-space: nowrap; font-weight: 400 }
.yield-fields { display: grid; gap: 1rem; grid-template-columns: 6rem 1fr 1fr }
.add-row { align-self: start; justify-self: start }

.ingredient-rows > li { padding: 0; border: 0; background: var(--background) }
.ingredient-row, .ratio-row { display: grid; flex: 1; gap: 0.5rem; align-items: start }
.ingredient-row { grid-template-columns: minmax(0, 1fr) 6.5rem 8.5rem 8.5rem 2rem }
.ingredient-row.headings { flex: none; margin: 0 0 -0.5rem 2.25rem; font-size: 0.85rem; color: var(--muted-foreground) }
.ingredient-row small.warning { display: block; margin-top: 0.25rem }
.ratio-row { grid-template-columns: minmax(0, 1fr) auto minmax(0, 1fr) 6.5rem 2rem }
.ratio-row > span { line-height: 2rem }

@media (width < 44rem) {
  .yield-fields { gap: 0.5rem; grid-template-columns: 4rem 1fr 1fr }
  .ingredient-row.headings { display: none }
  .ingredient-row, .ratio-row { padding-bottom: 0.75rem; border-bottom: 1px solid var(--border) }
  .ingredient-row { grid-template-columns: 1fr 1fr 2rem }
  .ingredient-row > :first-child { grid-column: 1 / 3 }
  .ingredient-row > :nth-child(4) { grid-column: 2 }
  .ingredient-row > :last-child { grid-area: 1 / 3 }
  .ratio-row { grid-template-columns: minmax(0, 1fr) 2rem }
  .ratio-row > :nth-child(4) { grid-column: 1; max-width: 8rem }
}

/* Tests */
.page { padding: clamp(1rem, 4vw, 2.5rem) }
.report { max-width: 42rem; margin-top: 2rem }
.choices { display: flex; flex-flow: row wrap; gap: 0.75rem; padding: 0; border: 0 }
.choices label { padding: 0.7rem 1rem; border: 1px solid var(--input); border-radius: var(--radius); background: var(--card); cursor: pointer }
.choices label:has(:checked) { border-color: var(--primary); box-shadow: inset 0 0 0 1px var(--primary) }
.notes { padding-inline-start: 1rem; border-inline-start: 3px solid var(--border); color: inherit; font-size: 1.1rem; white-space: pre-wrap; overflow-wrap: anywhere }
.excerpt { display: -webkit-box; -webkit-box-orient: vertical; -webkit-line-clamp: 2; overflow: hidden }
.log small { display: block }
@media print { .screen-only { display: none } }

/* The cookbook */
.search { flex: 0 1 16rem; width: 16rem }
.teasers { display: grid; gap: 1.25rem; grid-template-columns: repeat(auto-fill, minmax(min(19rem, 100%), 1fr)); margin: 0; padding: 0; list-style: none }
.teaser { position: relative; display: flex; flex-direction: column; gap: 0.4rem; margin: 0; border-top: 4px solid var(--primary); overflow-wrap: anywhere }
.teaser:hover { border-color: var(--primary) }
.teaser h2 { font-size: 1.5rem }
.teaser h2 a { color: inherit; text-decoration: none }
.teaser h2 a::after { content: ""; position: absolute; inset: 0 }
.teaser .headnote { margin-block: 0.3rem 0.8rem; font-size: 1.1rem; -webkit-line-clamp: 3 }
.facts { display: flex; flex-wrap: wrap; gap: 0.3rem 1.25rem; margin: auto 0 0; padding: 0.8rem 0 0; border-top: 1px solid var(--border); list-style: none; color: var(--muted-foreground) }
.facts li { display: flex; align-items: center; gap: 0.4rem; margin: 0 }

.headnote { font: italic 1.25rem/1.45 var(--font-heading); white-space: pre-line }
.recipe { display: grid; gap: 1.5rem; grid-template-columns: minmax(0, 1fr); width: 100%; max-width: 60rem; margin-inline: auto; border-top: 4px solid var(--primary) }
.recipe h1 { font-size: clamp(1.9rem, 5vw, 2.8rem) }
.picker { --gap: 0.75rem }
.picker .segmented { flex-wrap: wrap; max-width: 100%; height: auto }
.picker .segmented button { flex: 0 1 auto; max-width: 100%; height: auto; min-height: 1.75rem; white-space: normal }
.assurance { display: flex; gap: 0.6rem; max-width: none; padding: 0.7rem 1rem; border-radius: var(--radius); background: var(--success-soft) }
.assurance svg { flex: none; margin-top: 0.15rem; color: var(--success) }
