@import "stet/look";

@palette { color: #4a55c8 }

:root {
  --font-heading: Charter, "Iowan Old Style", Georgia, serif;
  --font-size: 15px;
  --background: light-dark(#fcfcfe, #0c0f1e);
  --card: light-dark(#fff, #13172b);
  --popover: light-dark(#fff, #191e36);
  --muted: light-dark(#eff0f7, #1e233d);
  --secondary: light-dark(#eceef7, #252b49);
  --border: light-dark(#dfe1ee, #2a3050);
  --indigo: light-dark(#4a55c8, #94a0ff);

  /* Everywhere, solid indigo is for an independent tick, dotted teal for one from a witness who had
     heard about it, and broken amber for what came later. */
  --independent: var(--indigo);
  --heard: light-dark(#0b7d78, #52d1c5);
  --later: light-dark(#b86400, #f5b04d);
}

/* ## Long text
   Whatever someone typed may be long and have no spaces. It wraps by itself in a heading, a
   paragraph, a list item or a byline, so most screens need nothing. Anywhere else, as in a table's
   cell, give it `wrapped`, or `shortened` if it has to stay on one line. */
h1, h2, h3, p, li, .byline, .words, .wrapped, [role=option], [role=status] { overflow-wrap: anywhere }

/* Stet's parts would keep these to one line. */
.wrapped, .list small, [role=option], [role=status] { white-space: normal }

.shortened { overflow: hidden; text-overflow: ellipsis; white-space: nowrap }

/* A story, a note or a post, which keeps its line breaks. */
.words { max-width: 44rem; white-space: pre-wrap }

/* The reader's name gets what the top bar has left after its brand, links, avatar and button. */
.my-name { --rest-of-bar: 45rem; max-width: clamp(4rem, 100vw - var(--rest-of-bar), 24rem) }

/* ## Keys and marks
   site/src/tick_key.stet draws one for each kind of tick. */
.key { display: inline-block; width: .75em; height: .75em; margin-inline-end: .4em; border-radius: .15em }
.key.post { border-radius: 50%; background: var(--foreground) }
.key.independent { background: var(--independent) }
.key.heard {
  background: radial-gradient(circle, var(--heard) 1px, color-mix(in srgb, var(--heard) 14%, transparent) 1.5px) center / 4px 4px;
  box-shadow: inset 0 0 0 1px var(--heard);
}
.key.later {
  background: repeating-linear-gradient(135deg, var(--later) 0 2px, color-mix(in srgb, var(--later) 25%, transparent) 2px 5px);
  box-shadow: inset 0 0 0 1px var(--later);
}

/* A printer drops backgrounds, and high contrast replaces them, unless they're marked to stay. The
   kinds then differ by pattern alone, in the colours of the text and the page. Every key gets this.
   Put `inked` around anything else that's drawn with a background, as a chart's dots for posts are. */
@media print, (forced-colors: active) {
  .key, .inked {
    --independent: CanvasText;
    --heard: CanvasText;
    --later: CanvasText;
    --foreground: CanvasText;
    --muted-foreground: CanvasText;
    --card: Canvas;
    forced-color-adjust: none;
    -webkit-print-color-adjust: exact;
    print-color-adjust: exact;
  }

  /* In black, the usual stripes are heavy enough to pass for solid in a small key. */
  .key.later { background: repeating-linear-gradient(135deg, CanvasText 0 1.25px, Canvas 1.25px 5px) }
}

/* ## Everything else */
h2 { font-family: var(--font-heading); font-size: 1.4rem }
main.flow > .sky { margin-bottom: 1.75rem }

.eyebrow { font-size: .8rem; font-weight: 600; letter-spacing: .08em; text-transform: uppercase; color: var(--muted-foreground) }

.choices { display: grid; grid-template-columns: repeat(auto-fill, minmax(min(11.5rem, 45%), 1fr)); gap: .5rem; padding: 0; border: 0 }
.tags { display: flex; flex-wrap: wrap; gap: .35rem; margin: 0; padding: 0; list-style: none }
.tags:empty { display: none }
.tags > li { margin: 0 }
.byline { display: flex; align-items: center; gap: .75rem }
.byline h3 { margin: 0; font: 600 1rem var(--font-sans) }
dialog.roomy { width: 54rem }
dialog.roomy form { max-width: none }
.pair { display: grid; grid-template-columns: 1fr 1fr; gap: 1rem }

.sign-in { width: 100%; max-width: 24rem; margin-inline: auto }
.signed-out { visibility: hidden }
.sign-in-again { width: 26rem; border: 0; background: none; box-shadow: none }
.sign-in-again[open] { display: grid; gap: 1rem }
.sign-in-again > .row { order: -1 }
.sign-in-again::backdrop { background: var(--background) }
fieldset[name=code] { display: contents }
