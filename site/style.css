@import "stet/look";

/* Moss green on warm paper, with the headings of a field guide. */
@palette { color: #3f6b3a; gray: warm }

:root { --font-heading: "Iowan Old Style", "Palatino Linotype", Palatino, Charter, Georgia, serif }

.brand { font-family: var(--font-heading) }
.me { color: inherit; text-decoration: none; flex-wrap: nowrap }

/* Signing in */
.doorway {
  display: grid;
  grid-template-columns: repeat(auto-fit, minmax(min(100%, 19rem), 24rem));
  gap: 2rem 5rem;
  place-content: center;
  align-items: center;
  min-height: 100dvh;
  padding: 1.5rem;
}
.pitch { display: grid; gap: 1rem; font-size: 1.1rem }
.pitch .brand { display: flex; gap: .6rem; align-items: center; font-size: 2rem; font-weight: 700; color: var(--primary-text) }
.pitch .brand svg { width: 2.4rem; height: 2.4rem }
.pitch ul { margin: 0; padding: 0; list-style: none; font-family: var(--font-heading) }
.pitch li { display: flex; justify-content: space-between; align-items: baseline; gap: 1rem; margin: 0; padding: .6rem 0; border-top: 1px solid var(--border) }
.pitch s, .pitch small { color: var(--muted-foreground) }
.pitch small { font-family: var(--font-sans) }
.signed-out { visibility: hidden }
.sign-in-again { width: 26rem; border: 0; background: none; box-shadow: none }
.sign-in-again[open] { display: grid; gap: 1rem }
.sign-in-again > .row { order: -1 }
.sign-in-again::backdrop { background: var(--background) }
fieldset[name=code] { display: contents }

/* Forms */
.tight { --gap: .35rem }
.fields { display: grid; grid-template-columns: 1fr 1fr; gap: 1rem }
.fields.measurements { grid-template-columns: repeat(auto-fit, minmax(max(8rem, 28%), 1fr)) }
.ages { display: grid; grid-template-columns: repeat(auto-fit, minmax(12rem, 1fr)); gap: .4rem 1rem }
