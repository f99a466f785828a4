@import "stet/look";

/* The page is ink on paper. Its one color is the palette's red, which is kept for trouble. */
@palette { color: #2b2a27; gray: warm; buttons: ink }

:root {
  --radius: 3px;
  --font-size: 0.875rem;
  --font-sans: "Helvetica Neue", Helvetica, Arial, "Liberation Sans", sans-serif;
  --font-heading: var(--font-sans);
  --gutter: 1.5rem;
  --margin: 7rem; /* The width of the column that has the rooms' names. */
  --hairline: color-mix(in srgb, var(--foreground) 9%, transparent);
}

h1, h2 { font-weight: 700; letter-spacing: -0.02em; }

.planner { display: grid; grid-template: auto minmax(0, 1fr) / minmax(0, 1fr) 23.5rem; height: 100dvh; }
.planner > main { display: flex; flex-direction: column; }
.paper { flex: 1; overflow: auto; isolation: isolate; scroll-padding: 2.75rem 1rem 1rem var(--margin); }

.masthead {
  grid-column: 1 / -1;
  display: flex;
  flex-wrap: wrap;
  gap: 0.25rem 2rem;
  align-items: center;
  padding: 0.3rem 1rem 0.3rem var(--gutter);
  border-bottom: 2px solid var(--foreground);
}

.masthead hgroup { display: flex; flex-wrap: wrap; gap: 0 0.9rem; align-items: baseline; }
.masthead h1 { font-size: 1.25rem; overflow-wrap: anywhere; }
.masthead [role="tablist"] { border: 0; box-shadow: none; }
.masthead .tools { display: flex; gap: 0.15rem; margin-left: auto; }
.masthead .alert { flex-basis: 100%; margin: 0; }

.school-menu { --popover-width: 12rem; gap: 0; }
.school-menu button { justify-content: start; width: 100%; margin: 0; }
.school-menu hr { margin: 0.3rem 0; }

/* The side panel's screens are in several files, and share these. */
.panel { overflow: auto; border-left: 1px solid var(--foreground); background: var(--card); }
.panel section { display: grid; grid-template-columns: minmax(0, 1fr); gap: 0.65rem; padding: 0.9rem 1.25rem; }
.panel section + section { border-top: 1px solid var(--border); }
.panel section > header { display: flex; gap: 0.5rem; align-items: center; justify-content: space-between; }
.panel h2 { font-size: 1.5rem; line-height: 1.15; overflow-wrap: anywhere; }
.panel h3 { font-size: 0.9375rem; font-weight: 700; }
.panel :is(h2, h3, p) { margin: 0; }

label, legend { gap: 0.2rem; font-size: 0.75rem; }
legend { margin-bottom: 0.2rem; padding: 0; font-weight: 500; }
fieldset { display: block; min-width: 0; margin: 0; padding: 0; border: 0; }
input, select { min-width: 0; font-size: 0.875rem; }
.pair { display: grid; grid-template-columns: repeat(2, minmax(0, 1fr)); gap: 0.65rem; align-items: start; }
.choices { display: flex; flex-wrap: wrap; gap: 0.5rem; }
.choices .primary { flex: 1; }
.hint { font-size: 0.75rem; line-height: 1.4; color: var(--muted-foreground); }
.link { font-size: inherit; color: var(--foreground); text-decoration: underline; text-underline-offset: 0.15em; }

[role="tablist"] { gap: 1.25rem; margin: 0; }
[role="tab"] { padding-inline: 0; }
[role="tabpanel"] { margin: 0; padding: 0; }
.panel [role="tablist"] { position: sticky; top: 0; z-index: 2; padding-inline: 1.25rem; background: var(--card); }
.count { padding: 0 0.35em; border-radius: var(--radius); font-size: 0.75rem; color: var(--destructive-foreground); background: var(--destructive-fill); }

.panel > nav {
  display: flex;
  gap: 0.5rem;
  align-items: center;
  justify-content: space-between;
  padding: 0.3rem 1.25rem 0.3rem 0.6rem;
  border-bottom: 1px solid var(--border);
  font-size: 0.8125rem;
}

/* Notices stay clear of the panel's buttons. */
.toasts { --toasts-inset: auto 24.5rem 3.25rem auto; }

/* In a narrow window the question comes first, and the year scrolls sideways under it. */
@media screen and (width < 60rem) {
  :root { --gutter: 0.75rem; --margin: 6.25rem; }
  .planner { display: flex; flex-direction: column; height: auto; }
  .planner > main { order: 1; height: 92dvh; border-top: 2px solid var(--foreground); }
  .masthead { gap: 0 0.75rem; padding: 0.6rem 0.5rem 0.2rem 1.25rem; }
  .panel { overflow: visible; border-left: 0; }
  .toasts { --toasts-inset: auto 1rem 1rem auto; }

  /* A phone zooms in on a field whose text is any smaller. */
  input, select { font-size: 1rem; }
}

@page { margin: 1cm; }

@media print {
  :root { --gutter: 0rem; --margin: 5.5rem; }
  .planner { display: block; height: auto; zoom: 0.8; }
  .paper { overflow: visible; }
  .panel, .masthead :is(.tools, [role="tablist"]) { display: none; }
}
