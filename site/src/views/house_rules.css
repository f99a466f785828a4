.bands { display: grid; grid-template-columns: repeat(2, minmax(0, 1fr)) auto; gap: 0.35rem 0.65rem; }
.bands span { font-size: 0.75rem; }
.ratio { grid-column: span 2; }
