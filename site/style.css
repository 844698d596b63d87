@import "stet/look";

@palette { color: #8a4a22; gray: warm }

:root {
  --font-heading: "Iowan Old Style", Charter, Georgia, serif;
  --floor: light-dark(#faf5ec, #26211c);
  --masonry: light-dark(#4a4038, #b3a79a);
  --timber: light-dark(#a5601f, #e3a564);
}

.brand span, .account-name { max-width: 14rem; overflow: hidden; text-overflow: ellipsis; white-space: nowrap }
.short-form { max-width: 32rem }
.pair { display: grid; grid-template-columns: repeat(2, minmax(0, 1fr)); gap: 0.75rem }

.with-sidebar { display: grid; grid-template-columns: minmax(0, 1fr); gap: 2rem; align-items: start }
@media (min-width: 56rem) { .with-sidebar { grid-template-columns: minmax(0, 1fr) 21rem } }

.wall-switches { display: grid; grid-template-columns: repeat(auto-fill, minmax(17rem, 1fr)); gap: 0.75rem }

/* What's written on a section of a diagram. */
.tile {
  display: flex;
  flex-direction: column;
  align-items: center;
  justify-content: safe center;
  gap: 0;
  width: 100%;
  height: 100%;
  padding: 0.3em 0.7em;
  overflow: hidden;
  color: inherit;
  font-size: clamp(0.625rem, 12cqw, 0.95rem);
  line-height: 1.25;
  text-align: center;
  text-decoration: none;
  overflow-wrap: anywhere;
}
.tile small { color: inherit; font-size: 0.85em; opacity: 0.8 }

.sign-in { width: 100%; max-width: 24rem; margin-inline: auto }
.signed-out { visibility: hidden }
.sign-in-again { width: 26rem; border: 0; background: none; box-shadow: none }
.sign-in-again[open] { display: grid; gap: 1rem }
.sign-in-again > .row { order: -1 }
.sign-in-again::backdrop { background: var(--background) }
fieldset[name=code] { display: contents }
