@import "stet/look";

@palette { color: #17566e; gray: cool }

/* The colors are those of a paper chart: buff land, blue shallows, and magenta for what matters. */
:root {
  --font-size: 15px;
  --font-heading: "Iowan Old Style", "Palatino Linotype", Palatino, Georgia, "Liberation Serif", serif;
  --radius: 8px;
  --stage-height: 40rem;
  --paper: light-dark(#f6f1e5, #10181f);
  --navy: light-dark(#12303f, #0a1117);
  --ink: light-dark(#1d3846, #dbe7ec);
  --sea: light-dark(#eef7f8, #0f2330);
  --shallows: light-dark(#a9d6e4, #22536b);
  --land: light-dark(#ecdcab, #4a4836);
  --coast: light-dark(#6d6140, #a39c78);
  --well: light-dark(#e9f1f3, #1c2d38);
  --wave: light-dark(#5ba3bd, #4a93ae);
  --worst: light-dark(#e58f1a, #f0a63c);
  --worst-text: light-dark(#995600, #f5b860);
  --good: light-dark(#17774f, #55c795);
  --out: light-dark(#b0392c, #f28c7e);
  --chosen: light-dark(#b01f7c, #f47cc6);
}

body { background: var(--paper); }

h2 {
  margin: 0 0 0.5rem;
  font: 700 0.75rem/1.5 var(--font-sans);
  letter-spacing: 0.08em;
  text-transform: uppercase;
}

h2 small {
  margin-left: 0.3rem;
  font-size: 0.75rem;
  font-weight: 400;
  letter-spacing: 0;
  text-transform: none;
  color: var(--muted-foreground);
}

/* Where the page scrolls, the count of coves stays in sight of the settings that change it. */
.masthead {
  position: sticky;
  top: 0;
  z-index: 5;
  display: flex;
  flex-wrap: wrap;
  align-items: center;
  gap: 0.4rem 1.5rem;
  padding: 0.6rem 1.25rem;
  background: var(--navy);
  color: #f6f1e5;
  print-color-adjust: exact;
}

.masthead h1 {
  display: flex;
  align-items: center;
  gap: 0.55rem;
  margin: 0;
  font-size: 1.45rem;
  font-weight: 600;
  color: inherit;
}

.verdict { margin: 0 auto 0 0; color: #c3d6dd; }
.verdict strong { color: #ffd98a; }

.desk {
  display: grid;
  grid-template-columns: minmax(0, 1fr);
  gap: 1.25rem;
  align-items: start;
  max-width: 112rem;
  margin: 0 auto;
  padding: 0.75rem;
}

.settings, .results { display: grid; grid-template-columns: minmax(0, 1fr); gap: 1rem; }
.middle { display: grid; grid-template-columns: minmax(0, 1fr); gap: 0.75rem; }

.panel {
  overflow: hidden;
  border: 1px solid var(--border);
  border-radius: var(--radius);
  background: var(--card);
}

.ashore {
  position: relative;
  display: inline-flex;
  gap: 0.25rem;
  color: var(--muted-foreground);
}

.ashore > span { display: inline-flex; align-items: center; gap: 0.2rem; }
.ashore.in-words { gap: 0.6rem; }

.caveat { margin: 0; font-size: 0.75rem; color: var(--muted-foreground); }

@media (width < 75rem) {
  :root { scroll-padding-top: 5.5rem; }
  .middle { order: -1; grid-column: 1 / -1; }
}

@media (width < 66rem) {
  .masthead { justify-content: space-between; gap: 0 0.25rem; padding: 0.4rem 0.75rem; }
  .masthead h1 { font-size: 1.15rem; }

  .verdict {
    order: 1;
    width: 100%;
    max-width: none;
    font-size: 0.875rem;
  }
}

@media (width < 44rem) {
  .settings { order: 1; }
}

/* The title and the four buttons share a line. */
@media (width < 25rem) {
  .masthead h1 { font-size: 1rem; }
}

@media (44rem <= width < 75rem) {
  .desk { grid-template-columns: minmax(17rem, 2fr) 3fr; }
}

@media (min-width: 75rem) {
  /* Each column scrolls by itself, so the chart stays in sight of whatever is being changed. */
  .app {
    display: grid;
    grid-template-rows: auto minmax(0, 1fr);
    height: 100dvh;

    /* The stage takes what the timeline leaves, up to the height of a chart that fills its width. */
    --stage-height: max(24rem, min(100dvh - 25.2rem, (min(100vw, 112rem) - 43rem) / 1.5 + 1.8rem));
  }

  .desk {
    grid-template: minmax(0, 1fr) / 18.5rem minmax(0, 1fr) 24rem;
    gap: 0;
    width: 100%;
    padding: 0;
  }

  .desk > * {
    position: relative;
    align-content: start;
    grid-auto-rows: max-content;
    height: 100%;
    overflow-y: auto;
    padding: 0.9rem 1rem;
    scrollbar-width: thin;
  }

  .desk > .middle { padding-inline: 0.25rem; }
}

/* Paper can't scroll, however wide it is. */
@media print {
  .app { height: auto; }
  .desk > * { height: auto; overflow: visible; }
}
