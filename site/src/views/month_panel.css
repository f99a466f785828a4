.register { width: 100%; border-collapse: collapse; font-size: 0.8125rem; font-variant-numeric: tabular-nums; }
th, td { height: auto; padding: 0.28rem 0; border: 0; font-weight: 400; background: none; }
tr > :not(:first-child) { width: 2.4rem; text-align: center; }
tbody { border-block: 1px solid var(--foreground); }
tbody tr + tr, .free { border-top: 1px solid var(--hairline); }
.free > * { font-weight: 700; }

.dot { display: inline-block; width: 0.55rem; height: 0.55rem; border: 1px solid var(--foreground); border-radius: 50%; }
.youngest { background: var(--foreground); }
