.move { display: grid; grid-template-columns: minmax(0, 1fr) auto; gap: 0.65rem; align-items: end; }
.move > :last-child { display: flex; align-items: center; gap: 0.4rem; min-height: 2rem; }
.move input { margin: 0; }
