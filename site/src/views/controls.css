.day-picker { display: grid; grid-template-columns: repeat(5, 1fr); gap: 0.25rem; }
.day-picker button { min-height: 1.9rem; padding: 0; }
.day-picker [aria-pressed="true"] { color: var(--background); background: var(--foreground); border-color: var(--foreground); }

.chain { margin: 0; padding: 0; list-style: none; }
.chain li { position: relative; margin: 0; padding: 0 0 0.55rem 1.25rem; line-height: 1.35; }
.chain li:last-child { padding-bottom: 0; }
.chain b { font-weight: 400; }
.chain span { display: block; font-size: 0.75rem; color: var(--muted-foreground); }

.chain li::before {
  content: "";
  position: absolute;
  top: 0.28rem;
  left: 0;
  box-sizing: border-box;
  width: 10px;
  height: 10px;
  border: 2px solid var(--foreground);
  border-radius: 50%;
}

.chain li:not(:last-child)::after {
  content: "";
  position: absolute;
  inset: calc(0.28rem + 9px) auto -0.32rem 4px;
  border-left: 2px solid var(--foreground);
}

.blocked li:last-child b { font-weight: 700; color: var(--destructive); }
.blocked li:last-child::before { border: 5px solid var(--destructive); border-radius: 0; }
