@import "stet/look";

@palette { color: #8a4a22; gray: warm }

:root {
  --font-heading: "Iowan Old Style", Charter, Georgia, serif;
}

.brand span, .account-name { max-width: 14rem; overflow: hidden; text-overflow: ellipsis; white-space: nowrap }
.short-form { max-width: 32rem }
.pair { display: grid; grid-template-columns: repeat(2, minmax(0, 1fr)); gap: 0.75rem }

.sign-in { width: 100%; max-width: 24rem; margin-inline: auto }
.signed-out { visibility: hidden }
.sign-in-again { width: 26rem; border: 0; background: none; box-shadow: none }
.sign-in-again[open] { display: grid; gap: 1rem }
.sign-in-again > .row { order: -1 }
.sign-in-again::backdrop { background: var(--background) }
fieldset[name=code] { display: contents }
