.cut-card { margin: 0 -0.5rem 0.5rem; padding: 0.5rem; border-radius: 0.5rem; background: var(--destructive-soft) }
h3 { display: flex; align-items: center; gap: 0.3rem; color: var(--destructive); font-size: 0.85rem }

.writes { max-height: 14rem; overflow: hidden auto }
.caught { display: flex; align-items: center; justify-content: space-between; gap: 0.375rem; margin-top: 0.25rem }
.what { font: 0.72rem var(--mono); overflow-wrap: anywhere }
.erase { color: var(--erase) }
.fates { display: flex; flex: none; padding: 2px; border-radius: 0.375rem; background: var(--card) }

button { width: auto; min-height: 1.5rem; padding: 0 0.4rem; border-radius: 0.25rem; color: var(--muted-foreground); font-size: 0.75rem }
.fate-lost[aria-pressed="true"] { background: var(--foreground); color: var(--card) }
.fate-torn[aria-pressed="true"] { background: var(--destructive-fill); color: var(--destructive-foreground) }
.fate-landed[aria-pressed="true"] { background: var(--primary); color: var(--primary-foreground) }
