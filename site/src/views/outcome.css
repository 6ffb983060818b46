.outcome { display: flex; flex-wrap: wrap; align-items: center; gap: 0.5rem 1.5rem }
.summary { flex: 1 1 14rem; min-width: 0 }
button { margin-top: 0.375rem }

.rules { display: grid; gap: 0.3rem; padding: 0.625rem 0.875rem; border-radius: 0.5rem; background: var(--muted); font-size: 0.85rem }
li { display: flex; align-items: center; gap: 0.4rem }
li [role="img"] { display: flex; color: var(--success-mark) }
.broken, .broken [role="img"] { color: var(--destructive); font-weight: 650 }
.unclear, .unclear [role="img"] { color: var(--warning); font-weight: 650 }
