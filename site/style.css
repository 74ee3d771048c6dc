@import "stet/look";

@palette { color: #f3cf8b; gray: cool }

/* The board is used in a dim room, so it's always dark on a screen. The light colors are for paper. */
:root {
  --radius: 10px;
  --font-heading: "Iowan Old Style", "Palatino Linotype", Palatino, Georgia, "Liberation Serif", serif;
  --background: light-dark(#fff, #0d1220);
  --card: light-dark(#fff, #151c2f);
  --popover: light-dark(#fff, #1b2339);
  --secondary: light-dark(#eef0f5, #252f4b);
  --muted: light-dark(#eef0f5, #1f2840);
  --accent: light-dark(#e6e9f0, #242e4a);
  --muted-foreground: light-dark(#565d6e, #a9b2c7);
  --border: light-dark(#d5d8e0, #2a3450);

  --free: light-dark(#14784f, #74dcae);
  --on-call: light-dark(#1c63b7, #82baff);
  --recovery: light-dark(#6d45c4, #c0a8ff);
  --break: light-dark(#0b7480, #6cd3dd);
  --debrief: light-dark(#a316b5, #e86dfb);
  --away: light-dark(#5f6779, #98a2b8);
  --alarm: light-dark(#c0283c, #ff8794);
  --caution: light-dark(#935b00, #f5b866);
}

/* Anything that stands for a state or a kind of call takes its color from --tone. */
[data-tone="free"], [data-tone="low"] { --tone: var(--free) }
[data-tone="on_call"] { --tone: var(--on-call) }
[data-tone="recovery"] { --tone: var(--recovery) }
[data-tone="on_break"], [data-tone="planned"] { --tone: var(--break) }
[data-tone="debrief"], [data-tone="planned_debrief"] { --tone: var(--debrief) }
[data-tone="away"] { --tone: var(--away) }
[data-tone="light"] { --tone: light-dark(#8d8668, #e9e4cb) }
[data-tone="steady"] { --tone: light-dark(#a88a12, #ecd06f) }
[data-tone="heavy"], [data-tone="raised"] { --tone: light-dark(#c2650f, #f59e54) }
[data-tone="harrowing"], [data-tone="high"] { --tone: light-dark(#c22f6c, #f5689f) }
[data-tone="gap"] { --tone: light-dark(#d21f2f, #ff5a5f) }

h1, h2, h3 { margin: 0; font-family: var(--font-heading); font-weight: 600; letter-spacing: 0 }
p { margin: 0 }
button { touch-action: manipulation; user-select: none }

.panel {
  display: grid;
  grid-template-columns: minmax(0, 1fr);
  align-content: start;
  gap: 0.75rem;
  padding: 1rem 1.15rem;
  border: 1px solid var(--border);
  border-radius: 14px;
  background: var(--card);
  break-inside: avoid;
}

.panel h2 { display: flex; align-items: center; gap: 0.5rem; font-size: 1.2rem }

.panel h2 svg { color: var(--muted-foreground) }
.panel tr { --row-background: var(--card) }
.panel thead th { background: var(--card) }
.panel details { border: 0 }
.panel summary { padding-block: 0.3rem }
.badge { font-family: var(--font-sans) }

.swatch {
  display: inline-block;
  flex: none;
  width: 0.6rem;
  height: 0.6rem;
  border-radius: 50%;
  background: var(--tone);
}

/* A list whose rows each have a few words and then a button. */
.items { margin: 0; padding: 0; list-style: none }
.items li { display: flex; align-items: center; gap: 0.6rem; padding-block: 0.55rem; border-top: 1px solid var(--border) }
.items li:last-child { padding-bottom: 0 }
.items li > div { flex: 1; min-width: 0; overflow-wrap: anywhere }
.items small { display: block; color: var(--muted-foreground) }
.items button { min-height: 2.4rem }

.screen-title { display: flex; flex-wrap: wrap; align-items: center; gap: 0.5rem; padding-block: 0.5rem }
.screen-title hgroup { flex: 1 1 18rem; margin: 0 }
.screen-title h2 { font-size: 2rem }
.screen-title button { min-height: 2.5rem }

@media print {
  :root { print-color-adjust: exact }
  .screen-only { display: none !important }
}
