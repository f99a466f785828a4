.weekdays { display: grid; grid-template-columns: repeat(5, minmax(0, 1fr)); gap: 0.35rem; }
.weekdays :global(input) { padding-right: 0.2rem; }
