.stay {
  position: absolute;
  top: calc(var(--line) * var(--line-height) + 0.15rem);
  left: calc(var(--from) * 100% / var(--columns));
  width: calc(var(--months) * 100% / var(--columns));
  height: var(--line-height);
  display: flex;
  align-items: end;
  container-type: inline-size;
  overflow-x: clip;
}

@media (prefers-reduced-motion: no-preference) {
  .stay:not(.traced) { transition: top 0.2s, left 0.2s, width 0.2s; }
}

/* This is the line that the name stands on. */
.stay::after {
  content: "";
  position: absolute;
  inset: auto 0.2rem 0 0.35rem;
  height: 0.45rem;
  border-bottom: 1px solid var(--input);
  pointer-events: none;
}

.stay.ends::after { border-right: 2px solid var(--foreground); }
.stay:hover::after { border-color: var(--foreground); }

/* A name stays in sight as the look-ahead scrolls in, and its whole line can still be clicked. */
.name {
  position: sticky;
  left: var(--margin);
  display: flex;
  flex-wrap: wrap;
  gap: var(--line-height) 0.25rem;
  align-items: baseline;
  justify-content: start;
  min-width: 0;
  height: 100%;
  min-height: 0;
  margin-right: auto;
  padding: 0.2rem 0 0 0.35rem;
  overflow-y: clip;
  border-radius: 0;
  font-size: 0.8125rem;
  line-height: 1rem;
  white-space: nowrap;
}

.name::after { content: ""; position: absolute; inset: 0 -100cqw; }
.name:not(:last-child) { padding-right: 1.25rem; }
.name + :global(.move) { margin-left: -1.25rem; }

/* On screen, it's no wider than what's in sight of its line. Days that don't fit wrap out of view. */
@media print {
  .name { max-width: none !important; }
}

.name > :first-child { min-width: 0; overflow: hidden; text-align: left; text-overflow: ellipsis; }
.days { display: inline-grid; flex: 1 1 2.2rem; grid-template-columns: repeat(5, minmax(0, 0.95em)); min-width: 0; font-size: 0.72em; text-align: center; color: var(--muted-foreground); }

/* A move is traced along a month's edge, so a name takes whole months and its days fit in the next. */
.stay:not(.brief) .name > :first-child {
  --month: calc(100cqw / var(--months));
  --whole-months: calc-size(max-content, min(round(up, size + 0.35rem, var(--month)), 100cqw - var(--month)) - 0.35rem);
  flex: 1000 1 max-content;
  width: var(--whole-months);
  max-width: var(--whole-months);
}

/* A stay of one month has room for a name alone. */
.brief .days { display: none; }

.traced .name { font-weight: 700; opacity: 1; }
.stay.traced::after { inset-inline: 0; border-bottom: 2px solid var(--foreground); }
.faded .name { opacity: 0.5; }
.faded::after { opacity: 0.4; }

.blocker, .blocker .name { font-weight: 700; color: var(--destructive); opacity: 1; }
.stay.blocker::after { border-bottom: 2px solid var(--destructive); opacity: 1; }

.gained, .wrong-age {
  position: absolute;
  inset-block: 0.15rem 0;
  left: calc(var(--at) * 100% / var(--months));
  width: calc(100% / var(--months));
  background: var(--accent);
}

.wrong-age { box-shadow: 0 2px 0 var(--destructive-fill); background: var(--destructive-soft); }

.connector {
  --baseline: calc((var(--line) + 1) * var(--line-height) + 0.15rem);
  position: absolute;
  z-index: 1;
  left: calc(var(--at) * 100% / var(--columns) - 1px);
  border-left: 2px solid var(--foreground);
  pointer-events: none;
}

.arriving { top: -1px; height: calc(var(--baseline) + 1px); }
.passing { top: -1px; bottom: calc(-1 * var(--figures-height)); }
.leaving { top: calc(var(--baseline) - 2px); bottom: calc(-1 * var(--figures-height)); }
