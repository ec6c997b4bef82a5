.verdict {
  display: flex;
  flex-wrap: wrap;
  align-items: center;
  gap: 10px 24px;
}

hgroup { flex: 1 1 auto; margin: 0 }
h2 { margin: 0; font-size: clamp(1.35rem, 2.1vw, 2rem); line-height: 1.15; letter-spacing: -0.02em }
h2 em { color: var(--primary-text); font-style: normal; white-space: nowrap }

/* The delay keeps the width of its exact time, so that ticking Whole minutes moves nothing. */
h2 em { display: inline-grid }
h2 em::after { content: attr(data-exact); height: 0; overflow: hidden; visibility: hidden }

p { margin: 4px 0 0; color: var(--muted-foreground) }

.causes { flex: 1 1 44rem }
h3 { margin: 0 0 3px; color: var(--muted-foreground); font-size: 0.8rem; font-weight: 400; letter-spacing: 0; line-height: 1.1 }

ol {
  display: grid;
  grid-template-columns: repeat(auto-fit, minmax(7rem, 1fr));
  gap: 6px;
  margin: 0;
  padding: 0;
  list-style: none;
}

li { margin: 0 }

.cause {
  display: grid;
  justify-content: stretch;
  justify-items: start;
  gap: 0;
  width: 100%;
  padding: 5px 10px 7px;
  border: 1px solid var(--border);
  border-radius: var(--radius);
  background: var(--card);
  color: var(--muted-foreground);
  font-size: 0.9rem;
  line-height: 1.2;
  white-space: nowrap;
}

.cause strong { color: var(--foreground); font-size: 1.15rem }
.bar { min-width: 4px; height: 4px; margin-top: 3px; border-radius: 2px; background: var(--tone) }
.cause:hover { border-color: var(--tone) }

.ignored { flex: 1 1 100%; margin: 0; color: var(--foreground); overflow-wrap: anywhere }

.answers { display: grid; flex: 1 1 100%; grid-template-columns: 1fr auto; align-items: center; gap: 3px 12px }
.answers h3 { margin: 0 }
dl { display: grid; grid-column: 1 / -1; grid-template-columns: repeat(2, 1fr); gap: 6px; margin: 0 }
dt { color: var(--muted-foreground); font-size: 0.9rem; font-weight: 400 }
dd { margin: 0; font-size: 1.15rem; font-weight: 650 }

dl div {
  display: grid;
  align-items: baseline;
  gap: 0 8px;
  padding: 5px 10px;
  border-radius: var(--radius);
  background: var(--muted);
  line-height: 1.2;
  white-space: nowrap;
}

/* The padding gives a finger more to hit, and the margin keeps it from pushing the figures down. */
label { grid-area: 1 / -2; margin: -10px 0; padding: 10px 0; font-size: 0.9rem; font-weight: 400; white-space: nowrap }

@media (width >= 540px) { dl { grid-template-columns: repeat(4, 1fr) } }

@media (width >= 1080px) {
  .answers { grid-template-columns: auto 1fr auto }
  dl { grid-column: auto }
  dl div { grid-template-columns: auto 1fr }
}

@media print {
  .verdict { display: block }
  .verdict > * + * { margin-top: 10px }
  .ignored, dl div { border: 1px solid var(--border); background: none }
  label { margin: 0; padding: 0 }
}
