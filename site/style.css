@import "stet/look";

@palette { color: #f5b13d; gray: cool }

/* It's a night shift, so the page is dark on every screen. The light colors are for paper. */
:root {
  --background: light-dark(#fff, #0b1220);
  --card: light-dark(#fff, #121c2f);
  --popover: light-dark(#fff, #1a2740);
  --muted: light-dark(#f6f7f9, #18243b);
  --secondary: light-dark(#f0f2f5, #1b2841);
  --accent: light-dark(#e5e8ee, #1f2d48);
  --border: light-dark(#dde1e8, #24334f);
  --well: light-dark(#f6f7f9, #0c1526);
  --font-size: 14px;
  --radius: 8px;
  font-variant-numeric: tabular-nums;
}

/* An activity has one color wherever it's drawn, and shares it with its kind of leg and its cause. */
[data-tone="loading"], [data-tone="load"] { --tone: #3ec9a7 }
[data-tone="unloading"], [data-tone="unload"], [data-tone="travel"] { --tone: #5aa2f5 }
[data-tone="reshuffling"], [data-tone="reshuffle"], [data-tone="reshuffles"] { --tone: #c58af9 }
[data-tone="shifting_on_quay"], [data-tone="quay_shift"] { --tone: #f59ac6 }
[data-tone="swinging_empty"], [data-tone="empty_swing"] { --tone: #566a8f }
[data-tone="waiting_for_truck"], [data-tone="trucks"] { --tone: #f5b13d }
[data-tone="standing_still"], [data-tone="stoppages"] { --tone: #ef6a5b }
[data-tone="carrying_unclassified"], [data-tone="incomplete_move"] { --tone: #a9a394 }
[data-tone="incomplete_swing"] { --tone: #6f6c66 }
[data-tone="no_signal"], [data-tone="unknown"] { --tone: #f1eee6 }

.swatch {
  display: inline-block;
  flex: none;
  width: 0.7em;
  height: 0.7em;
  margin-inline-end: 0.5em;
  border-radius: 2px;
  background: var(--tone);
}

.panel {
  min-width: 0;
  margin: 0;
  padding: 8px 18px 12px;
  border: 1px solid var(--border);
  border-radius: 12px;
  background: var(--card);

  > header { display: flex; flex-wrap: wrap; align-items: center; gap: 4px 12px; min-height: 30px }
  > header h2 { margin: 0; font-size: 1rem }
  > header p { flex: 1 1 12rem; margin: 0; color: var(--muted-foreground) }
}

.panels { display: grid; grid-template-columns: minmax(0, 1fr); gap: 12px }
@media (width >= 1080px) { .panels { grid-template-columns: minmax(0, 1fr) minmax(580px, 1fr) } }

.buttons { display: flex; flex-wrap: wrap; align-items: center; gap: 2px }
@media (width < 500px) { .buttons button { padding-inline: 3px; font-size: 0.8rem } }

.page {
  display: grid;
  grid-template-columns: minmax(0, 1fr);
  gap: 12px;
  max-width: 1560px;
  margin-inline: auto;
  padding: 10px clamp(10px, 1.6vw, 28px) 32px;
}

.masthead {
  display: flex;
  flex-wrap: wrap;
  align-items: center;
  gap: 4px 14px;

  h1 { display: flex; align-items: center; gap: 8px; margin: 0; font-size: 1.1rem }
  h1 svg { color: var(--primary-text) }
  p { flex: 1 1 16rem; margin: 0; color: var(--muted-foreground) }
  nav { display: flex; gap: 4px }
  @media (width < 360px) { nav > * { padding-inline: 5px } }
}

/* Paper is white, and gets the strip's colors whether or not background graphics are asked for. */
@media print {
  :root {
    --muted-foreground: #3d4553;
    --primary-text: #6b4300;
    --border: #aab1bd;
    color-scheme: light;
    print-color-adjust: exact;
  }

  [data-tone="no_signal"], [data-tone="unknown"] { --tone: #2b2b2b }

  /* A grid's rows can run into each other when it's parted between sheets. */
  .page, .panels { display: block }
  .page { padding: 0 1px }
  .panel, .verdict { margin-top: 12px }
  .panel:not(.stops), .panel tr { break-inside: avoid }
  .panel > header { break-after: avoid }

  .masthead nav, .buttons, .panel > header button, [popover] { display: none }
  .page :focus-visible { outline: none }
}
