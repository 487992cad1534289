.gauge { --needle: var(--success); display: grid; gap: 0.3rem }
.gauge.over { --needle: var(--warning) }

.title { display: flex; justify-content: space-between; align-items: baseline; gap: 1rem }
.title h4 { margin: 0; font: inherit; font-weight: 500 }
.title b { white-space: nowrap }

svg { width: 100%; height: 24px }
.track { fill: var(--border) }
.band { fill: var(--success-mark); fill-opacity: 0.3 }
line { stroke: var(--muted-foreground); stroke-width: 1.5 }
circle { fill: var(--needle); stroke: var(--card); stroke-width: 2 }

.figures { display: flex; flex-wrap: wrap; gap: 0.1rem 1.25rem; margin: 0; max-width: none; font-size: 0.85rem; color: var(--muted-foreground) }
.figures b { color: var(--foreground) }
.figures .decides, .figures .end { color: var(--needle); font-weight: 600 }
