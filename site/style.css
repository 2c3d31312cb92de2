@import "stet/look";

@palette { color: #eab626; gray: warm }

:root {
  --font-heading: "Iowan Old Style", Palatino, Georgia, serif;
  --oil: #eab626;
  --vinegar: #f08a9b;
  --mustard: #fff0a0;
  --pooled: #ff7d4d;
  --comparing: #9fe0c8;
  color-scheme: dark;
  background: #1f130d;
}

/* The cards and Compare's form both give each ingredient its color. */
.oil { color: var(--oil); }
.vinegar { color: var(--vinegar); }
.mustard { color: var(--mustard); }

body, main { margin: 0; background: none; }

/* The top bar lies over the wall above the jars. If it needs more room, it pushes the counter down. */
main {
  /* These are in cells. The picture shows at least picture/stage.stet's least_height, and its
     least_spacing for each jar. */
  --least-rows: 205;
  --least-columns: calc(4 * 108);

  /* From the picture's foot to the top of a full dressing: the counter's front, a jar's rows, and an
     allowance for waves. */
  --dressing-rows: calc(27 + 120 + 4);

  /* The picture is at least this large, since the cards and their gaps take under 13rem. */
  --picture-height: max(var(--least-picture-height), 100dvh - 13rem);
  --picture-width: max(4 * var(--least-card-width), 100vw);
  --least-picture-height: 17rem;
  --least-card-width: 13.5rem;

  --cell: min(var(--picture-height) / var(--least-rows), var(--picture-width) / var(--least-columns));
  --wall: calc(var(--picture-height) - var(--dressing-rows) * var(--cell));
  display: grid;
  grid-template: minmax(var(--wall), auto) auto / minmax(0, 1fr);
}

/* The picture gives each jar a quarter of its width, so the cards line up with the jars. A narrow
   window shows two jars, and scrolls sideways to the others. It's always tall enough for the picture
   and the cards, or the jars could be scrolled up under the top bar. */
.counter {
  /* A card is tallest on a touch screen, at a little over 11rem. */
  --most-card-height: 11.15rem;
  --above-cards: 0.6rem;
  --below-cards: 0.5rem;
  display: grid;
  grid-template: minmax(var(--least-picture-height), 1fr) auto / repeat(4, minmax(var(--least-card-width), 1fr));
  row-gap: var(--above-cards);
  height: 100dvh;
  min-height: calc(var(--least-picture-height) + var(--above-cards) + var(--most-card-height) + var(--below-cards));
  margin-top: calc(-1 * var(--wall));
  padding-bottom: var(--below-cards);
  overflow-x: auto;
}

canvas { grid-column: 1 / -1; width: 100%; max-width: none; height: 100%; cursor: grab; touch-action: none; }
canvas:active { cursor: grabbing; }

.no-gpu { position: absolute; top: 40%; left: 50%; translate: -50%; }

/* The notebook and the results share these. On a narrow screen a table's rows become cards, and
   these put a card's figures side by side. */
@media (max-width: 48rem) {
  .figures tbody tr { display: grid; grid-template-columns: repeat(6, minmax(0, 1fr)); gap: 0 0.25rem; padding-block: 0.4rem; }
  .figures tbody tr::before, .figures tbody tr::after { content: none; }
  .figures tbody tr > * { display: block; width: auto; height: auto; margin: 0; padding: 0; font-size: 0.875rem; text-align: start; white-space: normal; }
  .figures tbody tr > ::before { position: static; float: none; display: block; width: auto; margin: 0; padding: 0; font: 400 0.7rem/1.5 var(--font-sans); white-space: nowrap; }
}
