@import "stet/look";

/* The blue is calm, so that amber, violet and red are left for what needs attention. */
@palette { color: #2f5fc4; gray: warm }

:root { --radius: 10px }

.porch { padding-block-start: 12vh }
.sign-in { width: 100%; max-width: 24rem; margin-inline: auto }
.sign-in .mark { width: 2.5rem; height: 2.5rem; color: var(--primary-text) }
.signed-out { visibility: hidden }
.sign-in-again { width: 26rem; border: 0; background: none; box-shadow: none }
.sign-in-again[open] { display: grid; gap: 1rem }
.sign-in-again > .row { order: -1 }
.sign-in-again::backdrop { background: var(--background) }
