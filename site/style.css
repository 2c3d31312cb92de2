@import "stet/look";

@palette { color: #eab626; gray: warm }

:root {
  --font-heading: "Iowan Old Style", Palatino, Georgia, serif;
  --oil: #eab626;
  --vinegar: #f08a9b;
  --mustard: #fff0a0;
  --pooled: #ff7d4d;
  --comparing: #9fe0c8;
  color-scheme: dark;
  background: #1f130d;
}

/* The cards and Compare's form both give each ingredient its color. */
.oil { color: var(--oil); }
.vinegar { color: var(--vinegar); }
.mustard { color: var(--mustard); }

body, main { margin: 0; background: none; }

/* The top bar lies over the wall above the jars. If it needs more room, it pushes the counter down.
   --wall is the least room that a full dressing and its waves leave, going by picture/stage.stet: 54
   of the picture's 205 cells, or in a narrow one all but 151, where its width is 432. The cards take
   under 13rem of the counter's height. */
main {
  --picture-height: max(17rem, 100dvh - 13rem);
  --picture-width: max(4 * 13.5rem, 100vw);
  --wall: max(var(--picture-height) * 54 / 205, var(--picture-height) - var(--picture-width) * 151 / 432);
  display: grid;
  grid-template: minmax(var(--wall), auto) auto / minmax(0, 1fr);
}

/* The picture gives each jar a quarter of its width, so the cards line up with the jars. A narrow
   window shows two jars, and scrolls sideways to the others. It's always tall enough for the picture
   and the cards, or the jars could be scrolled up under the top bar. */
.counter {
  display: grid;
  grid-template: minmax(17rem, 1fr) auto / repeat(4, minmax(13.5rem, 1fr));
  row-gap: 0.6rem;
  height: 100dvh;
  min-height: 29.25rem;
  margin-top: calc(-1 * var(--wall));
  padding-bottom: 0.5rem;
  overflow-x: auto;
}

canvas { grid-column: 1 / -1; width: 100%; max-width: none; height: 100%; cursor: grab; touch-action: none; }
canvas:active { cursor: grabbing; }

.no-gpu { position: absolute; top: 40%; left: 50%; translate: -50%; }

/* The notebook and the results share these. On a narrow screen a table's rows become cards, and
   these put a card's figures side by side. */
@media (max-width: 48rem) {
  .figures tbody tr { display: grid; grid-template-columns: repeat(6, minmax(0, 1fr)); gap: 0 0.25rem; padding-block: 0.4rem; }
  .figures tbody tr::before, .figures tbody tr::after { content: none; }
  .figures tbody tr > * { display: block; width: auto; height: auto; margin: 0; padding: 0; font-size: 0.875rem; text-align: start; white-space: normal; }
  .figures tbody tr > ::before { position: static; float: none; display: block; width: auto; margin: 0; padding: 0; font: 400 0.7rem/1.5 var(--font-sans); white-space: nowrap; }
}
