@import "stet/look";

@palette { color: #27496d; gray: warm; buttons: ink }

:root {
  --font-heading: "Iowan Old Style", "Palatino Linotype", Palatino, Georgia, serif;
  --font-size: 0.875rem;
  --radius: 6px;
  --paper: light-dark(#f5f2eb, #121110);
  --highlight: light-dark(#ffe97a, #5e5318);
  --council: light-dark(#b4234a, #ff7d9b);
}

html, body { background: var(--paper); font-variant-numeric: tabular-nums lining-nums }

/* Each limit has one color wherever it appears. Text takes a shade that's easier to read. */
.head { --tone: light-dark(#1985a1, #55c3de); --tone-text: light-dark(#0f687f, #55c3de) }
.treasurer { --tone: light-dark(#d6820c, #f2b24b); --tone-text: light-dark(#955600, #f2b24b) }
.council { --tone: var(--council); --tone-text: var(--council) }
.ordinary, .contracted { --tone: light-dark(#958f85, #8b867e); --tone-text: var(--muted-foreground) }

/* A loaded name can be of any length. */
.name, .supplier strong, strong.supplier, .purpose, .what, .who, td.wrap, .case-file hgroup, .verdict, .explanations { overflow-wrap: anywhere }

.swatch { display: inline-block; flex: none; width: 0.6rem; height: 0.6rem; border-radius: 50%; background: var(--tone) }
.swatch.contracted { border: 1px solid var(--tone); background: none }

/* This line marks a day on which the limits changed. */
line.change { stroke: var(--input); stroke-dasharray: 2 3 }

.panel {
  display: grid;
  grid-template-columns: minmax(0, 1fr);
  gap: 0.6rem;
  padding: 0.75rem 1rem;
  border: 1px solid var(--border);
  border-radius: 10px;
  background: var(--card);

  > header { display: flex; flex-wrap: wrap; align-items: center; justify-content: space-between; gap: 0.2rem 1rem; margin: 0 }
  h2 { margin: 0; font-family: var(--font-heading); font-size: 1.2rem }
}

.hint { margin: 0; color: var(--muted-foreground); font-size: 0.78rem }

.brushable { cursor: crosshair; touch-action: pan-y; user-select: none }
rect.brushed { fill: color-mix(in srgb, var(--ring) 14%, transparent); stroke: var(--ring); stroke-width: 0.75; pointer-events: none }

/* Every table here lies on a card. */
tr { --row-background: var(--card) }
thead th { background: var(--card) }
