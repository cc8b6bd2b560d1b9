@import "stet/look";

@palette { color: #d9a441; gray: warm }

:root {
  --font-sans: "Iowan Old Style", Palatino, Georgia, "Liberation Serif", serif;
  --font-heading: var(--font-sans);
  --font-size: 1rem;
  --brass: #e6b85c;
}

body { background: radial-gradient(ellipse at 35% 30%, #3a2818, #1a120c 75%) fixed #1a120c; }

.desk {
  display: grid;
  grid-template:
    "header header" auto
    "sheet  side" minmax(15rem, 1fr)
    "tools  side" minmax(4.4rem, auto) / minmax(0, 1fr) 18rem;
  gap: 0.75rem 1.5rem;
  height: 100dvh;
  max-width: 190dvh;
  margin: auto;
  padding: 0.9rem 1.5rem;
  background: none;
}

.desk > header { grid-area: header; display: flex; align-items: center; gap: 0.25rem 1.5rem; }
.desk > footer { grid-area: tools; display: grid; justify-items: center; align-content: center; gap: 0.4rem; }
.desk > aside { grid-area: side; display: flex; flex-direction: column; gap: 1rem; overflow-y: auto; }

aside h2 {
  margin: 0 0 0.4rem;
  padding-bottom: 0.3rem;
  border-bottom: 1px solid #c9984a44;
  font-size: 1.15rem;
  font-style: italic;
  font-weight: 400;
}

h1 { margin: 0 auto 0 0; font-size: 1.9rem; font-weight: 400; white-space: nowrap; }

h1 em {
  padding-right: 0.1em;
  background: linear-gradient(90deg, var(--brass) 40%, #8f6528);
  background-clip: text;
  color: transparent;
}

.extras { display: flex; }

.tally { display: flex; gap: 1.5rem; margin: 0; }
.tally div { display: flex; align-items: baseline; gap: 0.45rem; white-space: nowrap; }
.tally dt { color: var(--muted-foreground); }
.tally dd { margin: 0; color: var(--brass); font-size: 1.6rem; font-variant-numeric: lining-nums tabular-nums; }

#advice { margin: 0; color: var(--muted-foreground); font-style: italic; text-align: center; }
#advice.refusal { color: var(--brass); }
#advice.verdict { color: var(--foreground); font-size: 1.5rem; line-height: 1.15; }

.scorecard { margin-inline: 0; padding-inline: 0; border: 0; background: none; font-size: 0.95rem; font-variant-numeric: lining-nums; }
.scorecard :is(table, tr, th, td) { height: auto; border: 0; background: none; box-shadow: none; }
.scorecard :is(th, td) { padding: 0.05rem 0; }
.scorecard :is(th, td):not(:first-child) { padding-left: 0.5rem; }
.scorecard tr:nth-child(7) td { border-top: 1px solid #c9984a44; font-weight: 700; }
.scorecard .in-play { color: var(--brass); }
.round-buttons { justify-content: space-between; margin-top: 0.4rem; }
.round-buttons button { font-size: 0.95rem; }

/* The tray is as large as fits its space, and is turned on end if that space is tall. */
.blotter { grid-area: sheet; display: grid; place-items: center; container-type: size; }

.tray {
  --rim: clamp(5px, 1.6cqmin, 12px);
  position: relative;
  padding: var(--rim);
  border-radius: var(--rim);
  background: linear-gradient(135deg, #7a4f28, #4c2e16 55%, #63401f);
  box-shadow: inset 0 0 0 1px #c9984a66, 0 12px 36px #000a;
  user-select: none;
}

#sheet {
  --long: min(100cqw - 2 * var(--rim), (100cqh - 2 * var(--rim)) * 1.5);
  display: block;
  width: var(--long);
  height: calc(var(--long) / 1.5);
  max-width: none;
  background: #f5edd8;
  box-shadow: 0 0 0 1px #24140a;
  cursor: crosshair;
  touch-action: none;
}

@container (orientation: portrait) {
  #sheet {
    --long: min(100cqh - 2 * var(--rim), (100cqw - 2 * var(--rim)) * 1.5);
    width: calc(var(--long) / 1.5);
    height: var(--long);
  }
}

.invitation {
  position: absolute;
  inset: 0 12%;
  display: grid;
  place-content: center;
  gap: 0.5em;
  color: #6b4a26;
  font-size: clamp(0.95rem, 3.2cqmin, 1.4rem);
  text-align: center;
  text-wrap: balance;
  pointer-events: none;
}

.invitation h2 { margin: 0; color: #8a5520; font-size: 2.4em; font-style: italic; font-weight: 400; }
.invitation p { margin: 0; }
.invitation p + p { color: #27456b; font-style: italic; }

/* Here the sheet has the height that the advice leaves. If a wide font made that wrap, then aiming
   would change the sheet's size, and call itself off. */
@media (width > 56rem) and (height > 30rem) and (orientation: landscape) {
  #advice:not(.verdict) { white-space: nowrap; }
}

@media (max-width: 56rem), (orientation: portrait) {
  .desk {
    grid-template:
      "header" auto
      "sheet" max(100dvh - 12.5rem, 15rem)
      "tools" minmax(5.2rem, auto)
      "side" auto / minmax(0, 1fr);
    gap: 0.5rem;
    height: auto;
    max-width: none;
    padding: 0.6rem;
  }

  .desk > aside { width: min(100%, 34rem); margin: auto; padding: 0.5rem; }
  .desk > header { flex-wrap: wrap; gap: 0; }
  h1 { font-size: 1.4rem; }
  #advice.verdict { font-size: 1.15rem; }
  .tally { order: 1; justify-content: center; width: 100%; }
  .tally dd { font-size: 1.2rem; }
}

/* A phone on its side has no height to spare, so the tools go beside the sheet. */
@media (max-height: 30rem) and (orientation: landscape) {
  .desk {
    grid-template:
      "header header" auto
      "sheet  tools" max(100dvh - 4.2rem, 12rem)
      "side   side" auto / minmax(0, 1fr) 13rem;
    gap: 0.3rem 0.75rem;
    height: auto;
    max-width: none;
    padding: 0.4rem 0.75rem;
  }

  .tally { order: 0; width: auto; margin-right: 1rem; }
}
