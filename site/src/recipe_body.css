.recipe-body { display: flex; flex-wrap: wrap; gap: 2rem 3.5rem; font-size: 1.1rem }
.recipe-body > div { flex: 1 1 19rem; min-width: 0; overflow-wrap: anywhere }
h2 { margin-bottom: 0.75rem }

.ingredients, .steps { margin: 0; padding: 0; list-style: none }
label { display: flex; align-items: baseline; gap: 0.6rem; padding-block: 0.4rem; font: inherit; cursor: pointer }
input { align-self: center; margin: 0 }
.leader { flex: 1; border-bottom: 2px dotted var(--border) }
b, .bracketed { white-space: nowrap }
.amount { text-align: end }
.bracketed { color: var(--muted-foreground) }
.ingredients { container-type: inline-size }
@container (width < 24rem) { .bracketed { display: block } }
.added :is(.name, .amount) { color: var(--muted-foreground); text-decoration: line-through }
.hint { margin-block: 0.75rem 0 }

.steps { display: grid; gap: 0.9rem; counter-reset: step }
.steps li { display: grid; grid-template-columns: 1.9rem 1fr; align-items: baseline; margin: 0; counter-increment: step }
.steps li::before { content: counter(step); font: 700 1.3rem var(--font-heading); color: var(--primary-text) }
