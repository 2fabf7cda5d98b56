.arrows { display: grid; grid-template-columns: repeat(8, 1fr); gap: 0.25rem; }
.arrows button { min-width: 0; padding: 0; }
.arrows button[aria-pressed="true"] { background: var(--gold); color: var(--deep); }

.actions { display: flex; flex-wrap: wrap; align-items: center; gap: 0.375rem; }
.actions:not(:has(input)) button { flex: 1; }
.actions input { flex: 1; width: 0; min-width: 4rem; }

.asking { display: grid; grid-template-columns: 1fr 2fr; gap: 0.375rem; }

.folds { margin: 0; padding-left: 1.4rem; color: var(--faint); font-size: 0.875rem; }
.folds li { margin: 0; }
.aimed { color: var(--gold); }
