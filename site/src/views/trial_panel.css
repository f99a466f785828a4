.starts { display: grid; grid-template-columns: repeat(6, minmax(0, 1fr)); gap: 1px; border: 1px solid var(--border); background: var(--border); }
.starts button { display: grid; gap: 0; justify-content: center; padding: 0.3rem 0; border-radius: 0; line-height: 1.25; text-align: center; background: var(--card); }
.starts button:hover:enabled { background: var(--accent); }
.starts [aria-pressed="true"] { z-index: 1; box-shadow: 0 0 0 2px var(--foreground); }
.starts b { font-size: 0.8125rem; }
.starts small { font-size: 0.6875rem; color: var(--muted-foreground); }
.starts .blocked small { color: var(--destructive); }
