.recipe-body { display: flex; flex-wrap: wrap; gap: 2rem 3.5rem; font-size: 1.1rem }
.recipe-body > div { flex: 1 1 19rem; min-width: 0; overflow-wrap: anywhere }
h2 { margin-bottom: 0.75rem }

.ingredients, .steps { margin: 0; padding: 0; list-style: none }
label { display: flex; align-items: baseline; gap: 0.6rem; padding-block: 0.4rem; font: inherit; cursor: pointer }
input { align-self: center; margin: 0 }
.leader { flex: 1; border-bottom: 2px dotted var(--border) }
b { white-space: nowrap }
.added :is(.name, b) { color: var(--muted-foreground); text-decoration: line-through }

.steps { display: grid; gap: 0.9rem; counter-reset: step }
.steps li { display: grid; grid-template-columns: 1.9rem 1fr; align-items: baseline; margin: 0; counter-increment: step }
.steps li::before { content: counter(step); font: 700 1.3rem var(--font-heading); color: var(--primary-text) }
