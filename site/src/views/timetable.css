.timetable {
  --line-height: 1.25rem;
  --figures-height: 2.4rem;
  --edges: calc(var(--margin) + 1.25rem);
  /* The year's twelve months fill the paper, and those after it run on to the right. */
  width: calc((max(100%, 54rem) - var(--edges)) * var(--columns) / 12 + var(--edges));
  padding-right: 1.25rem;
  font-variant-numeric: tabular-nums;
}

.strip { display: grid; grid-template-columns: var(--margin) repeat(var(--columns), minmax(0, 1fr)); }
.week { display: grid; grid-template-columns: repeat(5, minmax(0, 1fr)); text-align: center; }
.month { padding: 0 0.2rem; border-left: 1px solid var(--hairline); }
.begun { background: repeating-linear-gradient(135deg, var(--hairline) 0 1px, transparent 1px 6px); }

/* A heavier line marks the year's end. */
.looks-ahead .strip:not(.months) { position: relative; }

.looks-ahead .strip::after {
  content: "";
  position: absolute;
  inset-block: 0;
  left: calc(var(--margin) + (100% - var(--margin)) * 12 / var(--columns) - 2px);
  border-left: 3px solid var(--muted-foreground);
  pointer-events: none;
}

/* The months and the rooms' names stay in sight as the year scrolls. */
.margin { position: sticky; left: 0; z-index: 3; padding: 0 0.4rem 0 var(--gutter); background: var(--background); }
.months { position: sticky; top: 0; z-index: 4; background: var(--background); box-shadow: 0 1px 0 var(--foreground); }
.months .month { padding-block: 0.5rem 0.2rem; }
.months p { margin: 0; padding-left: 0.15rem; font-size: 0.875rem; white-space: nowrap; }
.months small { font-size: 0.6875rem; color: var(--muted-foreground); }
.months .week { font-size: 0.5625rem; color: var(--muted-foreground); }

.room { border-top: 1px solid var(--foreground); break-inside: avoid; }
.room:last-of-type { border-bottom: 1px solid var(--foreground); }
.margin h2 { margin: 0.45rem 0 0.2rem; font-size: 1.0625rem; overflow-wrap: anywhere; }
.margin h2 button { display: inline-flex; align-items: center; gap: 0.3rem; font: inherit; letter-spacing: inherit; text-align: left; white-space: normal; }
.margin h2 button:hover { text-decoration: underline; }
.margin h2 :global(svg) { flex: none; margin: 0; width: 0.65rem; height: 0.65rem; color: var(--muted-foreground); }
.margin p { margin: 0; font-size: 0.6875rem; line-height: 1.45; color: var(--muted-foreground); }

.lines {
  position: relative;
  grid-column: 2 / -1;
  min-height: calc(var(--lines) * var(--line-height) + 0.8rem);
  background: linear-gradient(to right, var(--hairline) 1px, transparent 1px) 0 0 / calc(100% / var(--columns)) 100%;
}

.nobody { margin: 1.75rem 0.5rem; font-size: 0.8125rem; color: var(--muted-foreground); }

.figures { height: var(--figures-height); font-size: 0.6875rem; line-height: 1rem; border-top: 1px solid var(--hairline); }
.figures, .figures .margin { background: var(--muted); }
.figures .margin { display: grid; padding-block: 0.15rem; color: var(--muted-foreground); }
.figures .month { display: block; padding-block: 0.15rem; border-radius: 0; font: inherit; }
.figures .month:hover, .figures .month[aria-current="true"] { background: var(--accent); }
.week > span { letter-spacing: -0.04em; white-space: nowrap; }
.figures .week { gap: 1px; font-weight: 700; }
.long, .over { font-size: 0.5625rem; }
.full { font-weight: 400; color: var(--muted-foreground); }
.over { color: var(--destructive-foreground); background: var(--destructive-fill); }
.ratio { display: block; padding-left: 0.2rem; text-align: left; white-space: nowrap; color: var(--muted-foreground); }
.ratio.costly { font-weight: 700; letter-spacing: -0.03em; color: var(--foreground); }

@media print {
  .timetable { width: auto; padding: 0; zoom: calc(12 / var(--columns)); print-color-adjust: exact; }
  .months { position: relative; }
  .margin h2 :global(svg) { display: none; }
}
