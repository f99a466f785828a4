@import "stet/look";

/* The page is ink on paper. Its one color is the palette's red, which is kept for trouble. */
@palette { color: #2b2a27; gray: warm; buttons: ink }

:root {
  --radius: 3px;
  --font-size: 0.875rem;
  --font-sans: "Helvetica Neue", Helvetica, Arial, "Liberation Sans", sans-serif;
  --font-heading: var(--font-sans);
  --hairline: color-mix(in srgb, var(--foreground) 9%, transparent);
}

h1, h2 { font-weight: 700; letter-spacing: -0.02em; }

.planner { display: grid; grid-template: auto minmax(0, 1fr) / minmax(0, 1fr) 23.5rem; height: 100dvh; }
.planner > main { overflow: auto; isolation: isolate; scroll-padding: 4rem 1rem 1rem 7rem; }

.masthead {
  grid-column: 1 / -1;
  display: flex;
  flex-wrap: wrap;
  gap: 0.25rem 2rem;
  align-items: center;
  padding: 0.6rem 1rem 0.6rem 1.5rem;
  border-bottom: 2px solid var(--foreground);
}

.masthead hgroup { display: flex; flex-wrap: wrap; gap: 0 0.9rem; align-items: baseline; }
.masthead h1 { font-size: 1.25rem; overflow-wrap: anywhere; }
