@import "stet/look";

/* Paprika on warm paper, with a cookbook's headings. */
@palette { color: #a8431f; gray: warm }

:root {
  --font-heading: "Iowan Old Style", "Palatino Linotype", Palatino, Charter, Georgia, serif;
}

.brand { font-family: var(--font-heading); font-size: 1.2rem }
.account { display: flex; align-items: center; gap: 0.5rem; color: inherit; text-decoration: none }
.short-form { max-width: 28rem }

.sign-in { width: 100%; max-width: 24rem; margin-inline: auto }
.signed-out { visibility: hidden }
.sign-in-again { width: 26rem; border: 0; background: none; box-shadow: none }
.sign-in-again[open] { display: grid; gap: 1rem }
.sign-in-again > .row { order: -1 }
.sign-in-again::backdrop { background: var(--background) }
fieldset[name=code] { display: contents }

/* Recipes and their versions */
.recipe-title { font-family: var(--font-heading); font-size: 1.1rem }
.versions td small { display: block }
.version { display: grid; justify-items: start; gap: 0.2rem; padding: 0.45rem 0.5rem; border-radius: var(--radius) }
