@import "stet/look";

@palette { color: #8a4a22; gray: warm }

:root {
  --font-heading: "Iowan Old Style", Charter, Georgia, serif;
  --floor: light-dark(#faf5ec, #26211c);
  --masonry: light-dark(#4a4038, #b3a79a);
  --timber: light-dark(#a5601f, #e3a564);
}

h1, h2, hgroup p, .alert p { overflow-wrap: anywhere }
.brand span, .account-name { max-width: 14rem; overflow: hidden; text-overflow: ellipsis; white-space: nowrap }
@media (max-width: 64rem) { .account-name { display: none } }
.standing { white-space: normal }
.short-form { max-width: 32rem }
.pair { display: grid; grid-template-columns: repeat(2, minmax(0, 1fr)); gap: 0.75rem }

.date-buttons { --gap: 0.375rem; flex-wrap: nowrap }
.date-buttons input { width: auto }

/* Each noise level has its colors, which a section, a wall or anything that's `toned` takes on. */
.quiet {
  --tone: light-dark(#d7e6f7, #1e3550);
  --tone-edge: light-dark(#3f7cc0, #6ea8e6);
  --tone-text: light-dark(#173c66, #d3e5fa);
}
.ordinary {
  --tone: light-dark(#dcebcd, #283d20);
  --tone-edge: light-dark(#5c9140, #8cc06c);
  --tone-text: light-dark(#27481a, #dbeecb);
}
.loud {
  --tone: light-dark(#fbd8c9, #55261a);
  --tone-edge: light-dark(#d9572b, #f08a63);
  --tone-text: light-dark(#76250b, #fddccf);
}
.toned { background: var(--tone); color: var(--tone-text); print-color-adjust: exact }
a.toned:hover { box-shadow: inset 0 0 0 1px var(--tone-edge) }

.with-sidebar { display: grid; grid-template-columns: minmax(0, 1fr); gap: 1.25rem; align-items: start }
@media (min-width: 56rem) {
  .with-sidebar { grid-template-columns: minmax(0, 1fr) 23rem }
  .with-sidebar.first { grid-template-columns: 21rem minmax(0, 1fr) }
}

.facts { display: grid; grid-template-columns: fit-content(35%) minmax(0, 1fr); gap: 0.5rem 1.25rem; margin: 0 }
.facts dt { margin: 0; font-size: inherit; line-height: inherit; overflow-wrap: anywhere }
.facts dd { margin: 0; overflow-wrap: anywhere }

/* A term's dates scroll under its confirmation's buttons. */
dialog:has(.weeks) { padding-bottom: 0; scroll-padding-bottom: 5rem }
dialog:has(.weeks) footer {
  position: sticky;
  bottom: 0;
  padding-block: 0.75rem;
  border-top: 1px solid var(--border);
  background: var(--popover);
}
dialog:has(.weeks) .form-error { margin-bottom: 1rem }

.wall-switches { display: grid; grid-template-columns: repeat(auto-fill, minmax(17rem, 1fr)); gap: 0.75rem }

/* What's written on a section of a diagram. */
.tile {
  display: flex;
  flex-direction: column;
  align-items: center;
  justify-content: safe center;
  gap: 0;
  width: 100%;
  height: 100%;
  padding: 0.3em min(0.7em, 10cqi);
  overflow: hidden;
  color: inherit;
  font-size: clamp(0.625rem, 20cqw, 0.95rem);
  line-height: 1.25;
  text-align: center;
  text-decoration: none;
  overflow-wrap: anywhere;
}
.tile small { color: inherit; font-size: max(0.85em, min(1em, 0.75rem)); opacity: 0.85 }
.tile .detail { display: flex; align-items: center; gap: 0.3em }
@container (max-width: 6rem) { .tile .detail { display: none } }

/* A section that's too narrow for words has them along its length. */
@container (max-width: 3.5rem) and (max-aspect-ratio: 3 / 4) {
  .tile { writing-mode: vertical-rl; rotate: 180deg; padding: 0.3em 0; font-size: 0.75rem; line-height: 1.05 }
}

.sign-in { width: 100%; max-width: 24rem; margin-inline: auto }
.signed-out { visibility: hidden }
.sign-in-again { width: 26rem; border: 0; background: none; box-shadow: none }
.sign-in-again[open] { display: grid; gap: 1rem }
.sign-in-again > .row { order: -1 }
.sign-in-again::backdrop { background: var(--background) }
fieldset[name=code] { display: contents }
