footer {
  display: flex;
  flex-wrap: wrap;
  gap: 0.25rem 1.5rem;
  align-items: center;
  min-height: 2.5rem;
  padding: 0.25rem 1.25rem 0.25rem var(--gutter);
  border-top: 1px solid var(--border);
  font-size: 0.75rem;
  color: var(--muted-foreground);
}

p { margin: 0; }
b { color: var(--foreground); }
p :global(svg) { width: 0.75rem; height: 0.75rem; margin-right: 0.35rem; stroke-width: 2.5; color: var(--foreground); }

.leaves {
  display: inline-block;
  width: 1rem;
  height: 0.45rem;
  margin-right: 0.35rem;
  border-right: 2px solid var(--foreground);
  border-bottom: 1px solid var(--input);
}

.previewing { justify-content: space-between; font-size: 0.8125rem; background: var(--foreground); }
.previewing :is(p, b) { color: var(--background); }
