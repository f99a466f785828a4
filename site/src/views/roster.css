.roster { display: flex; flex-direction: column; gap: 0.75rem; height: 100%; padding: 0.9rem var(--gutter); }
header { display: flex; flex-wrap: wrap; gap: 0.5rem; justify-content: space-between; }
.entries { min-height: 0; max-height: 100dvh; }
