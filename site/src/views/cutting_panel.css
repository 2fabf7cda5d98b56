.cut { fill: #17474a; }
.mistake { fill: rgb(217 58 74 / 16%); stroke: #d93a4a; stroke-width: 0.12; }

.dies { display: grid; grid-template-columns: repeat(7, 1fr); gap: 0.25rem; }
.dies button { min-width: 0; height: 2.75rem; padding: 0; }
.dies button[aria-pressed="true"] { background: var(--gold); color: var(--deep); }

.actions { display: grid; grid-template-columns: 1fr 2fr; gap: 0.375rem; }

.creases { fill: none; stroke: #8fa3bd; stroke-width: 0.07; stroke-linejoin: round; }
