.move {
  position: relative;
  display: grid;
  flex: none;
  place-items: center;
  width: 1.25rem;
  height: 1.125rem;
  border-radius: var(--radius);
}

.move :global(svg) { width: 0.75rem; height: 0.75rem; stroke-width: 2.5; }
.resting { color: var(--input); }
[role="slider"] { cursor: ew-resize; touch-action: none; user-select: none; }
[role="slider"]:is(:hover, :active, :focus-visible) { color: var(--background); background: var(--foreground); }
