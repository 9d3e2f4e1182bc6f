@import "stet/look";

/* The colors are those of Andean dyes: cochineal, q'olle yellow, indigo and ch'illca green. */
@palette { color: #9c2f3c; gray: warm }

:root {
  --font-size: 15px;
  --font-heading: "Charis SIL", Charter, "Iowan Old Style", "Noto Serif", Georgia, "Liberation Serif", serif;
  --background: light-dark(#fbf7f0, #191513);
  --secondary: light-dark(#f2eadd, #322a26);
  --muted: light-dark(#f3ece0, #28211e);
  --border: light-dark(#e6dccc, #372f2a);
  --dye-0: light-dark(#b23a48, #e0707c);
  --dye-1: light-dark(#dd9f26, #e8b652);
  --dye-2: light-dark(#2f5d8a, #76a6d6);
  --dye-3: light-dark(#4d8557, #7fba89);
  --dye-4: light-dark(#7d4a8d, #bb8fca);
  --dye-5: light-dark(#cf6a32, #ea9564);
}

.dye-0 { --dye: var(--dye-0) }
.dye-1 { --dye: var(--dye-1) }
.dye-2 { --dye: var(--dye-2) }
.dye-3 { --dye: var(--dye-3) }
.dye-4 { --dye: var(--dye-4) }
.dye-5 { --dye: var(--dye-5) }

/* A woven band runs along the top of every screen. */
body::before {
  content: "";
  display: block;
  height: 8px;
  background: repeating-linear-gradient(
    115deg,
    var(--dye-0) 0 46px, var(--dye-1) 0 54px, var(--dye-2) 0 76px,
    var(--dye-3) 0 84px, var(--dye-0) 0 100px, var(--dye-5) 0 108px
  );
}

/* Every screen spaces its parts with gaps. */
h1, h2, h3, p { margin: 0 }
h2 { font-family: var(--font-heading); font-size: 1.35rem }

.eyebrow { font-size: 0.85rem; font-weight: 600; letter-spacing: 0.04em; color: var(--primary-text) }

/* A form in the speaker's language is shown with its spaces as they were typed. */
.form { font-family: var(--font-heading); font-style: italic; font-size: 1.2em; white-space: pre-wrap; overflow-wrap: anywhere }

.unsaved { position: sticky; top: 0; z-index: 5; border-radius: 0 }
.unsaved p { flex: 1 1 16rem }

.waiting { max-width: 40rem; margin-inline: auto; padding: 30vh 1.25rem 2rem; text-align: center }

.workspace { display: grid; grid-template-columns: minmax(0, 1fr); gap: 1.5rem; max-width: 68rem; margin-inline: auto; padding: 1.5rem 1.25rem 5rem }
.masthead { display: flex; flex-wrap: wrap; justify-content: space-between; align-items: end; gap: 1rem 2rem }
.masthead h1 { margin-top: 0.4rem; font-size: 2.1rem; overflow-wrap: anywhere }
@media (width < 44rem) { .masthead { --stitch-size: 5px } }
.back { color: var(--muted-foreground); text-decoration: none }
.back:hover { text-decoration: underline }

/* The plan's editor, whose lists are drawn by several files. */
.plan { display: grid; grid-template-columns: repeat(auto-fit, minmax(min(100%, 24rem), 1fr)); gap: 1.5rem; align-items: start }
.plan > .stack { --gap: 1.5rem; min-width: 0 }
.plan .card { --gap: 1rem }
.plan .list li { align-items: center; gap: 0.5rem; padding-block: 0.4rem }
.plan .list li > div { flex: 1; overflow-wrap: anywhere }
.persons strong { flex: 0 0 5.5rem; font-size: 0.8rem; letter-spacing: 0.03em; overflow-wrap: anywhere }
.persons input { flex: 1; min-width: 0 }
.adder { --gap: 0.5rem }
.adder input { flex: 1 1 12rem; width: auto }
.adder select { flex: 1 1 6rem; width: auto }
dialog.wordings { width: 50rem; max-width: calc(100vw - 2rem) }
.wordings input { width: 9.5rem }
.wordings input:not(:placeholder-shown) { font-weight: 600; background: var(--muted) }
.plan .list small { white-space: normal }
.erase { color: var(--primary-text) }
dialog.tense-dialog { width: 38rem; max-width: calc(100vw - 2rem) }
.preview { margin: 0; padding: 0.75rem 1rem; list-style: none; border-radius: var(--radius); background: var(--muted); font: 1.1rem/1.5 var(--font-heading) }
.preview:empty { display: none }

/* A printout of the screen would be an export with private forms in it. */
@media print {
  body > * { display: none !important }
  body::before { content: "To print, download the tables under Export. They leave out what’s private."; height: auto; background: none }
}
