@import "stet/look";

/* Moss green on warm paper, with the headings of a field guide. */
@palette { color: #3f6b3a; gray: warm }

:root { --font-size: 15px; --font-heading: "Iowan Old Style", "Palatino Linotype", Palatino, Charter, Georgia, serif }

.brand, h2 { font-family: var(--font-heading) }
h2 { font-size: 1.25rem }
main > section { border-top: 0; padding-top: 0; margin-top: 2rem }
.me { color: inherit; text-decoration: none; flex-wrap: nowrap }

/* Signing in */
.doorway {
  display: grid;
  grid-template-columns: repeat(auto-fit, minmax(min(100%, 19rem), 24rem));
  gap: 2rem 5rem;
  place-content: center;
  align-items: center;
  min-height: 100dvh;
  padding: 1.5rem;
}
.pitch { display: grid; gap: 1rem; font-size: 1.1rem }
.pitch .brand { display: flex; gap: .6rem; align-items: center; font-size: 2rem; font-weight: 700; color: var(--primary-text) }
.pitch .brand svg { width: 2.4rem; height: 2.4rem }
.pitch ul { margin: 0; padding: 0; list-style: none; font-family: var(--font-heading) }
.pitch li { display: flex; justify-content: space-between; align-items: baseline; gap: 1rem; margin: 0; padding: .6rem 0; border-top: 1px solid var(--border) }
.pitch s, .pitch small { color: var(--muted-foreground) }
.pitch small { font-family: var(--font-sans) }
.signed-out { visibility: hidden }
.sign-in-again { width: 26rem; border: 0; background: none; box-shadow: none }
.sign-in-again[open] { display: grid; gap: 1rem }
.sign-in-again > .row { order: -1 }
.sign-in-again::backdrop { background: var(--background) }
fieldset[name=code] { display: contents }

/* Forms */
main > form.card { max-width: none }
.tight { --gap: .35rem }
.fields { display: grid; grid-template-columns: 1fr 1fr; gap: 1rem }
.fields.measurements { grid-template-columns: repeat(auto-fit, minmax(max(8rem, 28%), 1fr)) }
dialog:has(.measurements) { width: 38rem }
.ages { display: grid; grid-template-columns: repeat(auto-fit, minmax(12rem, 1fr)); gap: .4rem 1rem }

/* A draft whose form has gone stays in view, so that it can be copied. */
.unsent:has(button) { position: sticky; bottom: 1rem; margin: 0 1rem 1rem auto; width: min(26rem, 100% - 2rem); max-height: 40dvh; overflow: auto; padding: 1rem; background: var(--card); border: 1px solid var(--border); border-radius: var(--radius) }
/* Over plain http another tab's draft is listed there too, and shouldn't cover this tab's form. */
:has(.other-tab) .unsent { position: static }

/* What people typed keeps its line breaks, and a long word can't stretch the page. */
.typed { white-space: pre-line }
main, dialog { overflow-wrap: break-word }

.pips { display: inline-flex; flex-wrap: wrap; gap: 3px; vertical-align: middle }
.pips i { width: .6rem; height: .6rem; border-radius: 50%; border: 1px solid var(--input) }
.pips i.left { background: var(--primary); border-color: var(--primary) }

/* A thread */
.stage { margin-inline-end: .4rem }
.thread { display: grid; margin-top: 1.5rem; grid-template-columns: minmax(0, 1fr); gap: 2rem 2.5rem; align-items: start }
.thread > section { margin: 0; padding: 0; border: 0 }
@media (width > 56rem) {
  .thread { grid-template-columns: minmax(0, 1fr) 21rem; grid-template-rows: auto 1fr }
  .candidates { grid-area: 1 / 2 / 3; position: sticky; top: 5rem; max-height: calc(100dvh - 6rem); overflow-y: auto }
}

.measured { display: grid; grid-template-columns: repeat(6, 1fr); gap: 1px; margin: 0; overflow: hidden; background: var(--border); border: 1px solid var(--border); border-radius: var(--radius) }
@media (width < 40rem) { .measured { grid-template-columns: repeat(3, 1fr) } }
.measured > div { display: block; padding: .6rem .8rem; background: var(--muted) }
.measured dt { font-size: .8rem; color: var(--muted-foreground) }
.measured dd { margin: 0; font-size: 1.1rem; font-weight: 600; white-space: nowrap; font-variant-numeric: tabular-nums }
.measured .missing dd { color: var(--muted-foreground); font-weight: 400 }

.candidates ul { display: grid; gap: .4rem; margin: 0; padding: 0; list-style: none }
.candidates li { display: flex; gap: .6rem; margin: 0; padding: .5rem .7rem; border-radius: var(--radius) }
.candidates li > svg { flex: none; margin-top: .15rem }
.candidates li > :is(div, strong) { flex: 1; min-width: 0 }
.candidates .remains { background: var(--selected); color: var(--primary-text) }
.candidates .out { color: var(--muted-foreground) }
.candidates .out a { display: block; width: fit-content; font-size: .85rem }

.timeline { display: grid; grid-template-columns: minmax(0, 1fr); gap: .9rem; margin: 0; padding: 0; list-style: none }
.timeline > li { margin: 0 }
.timeline time { color: var(--muted-foreground); font-size: .85rem; white-space: nowrap }
.message { display: grid; grid-template-columns: minmax(0, 1fr); gap: .6rem; padding: .9rem 1rem; border-radius: var(--radius); scroll-margin-top: 5rem }
.message > * { margin: 0 }
.message:target { outline: 2px solid var(--ring) }
.remark { background: var(--muted) }
.reply { background: var(--card); border: 1px solid var(--border) }
.reply.withdrawn { border-style: dashed; background: none; color: var(--muted-foreground) }
.byline, .excludes { --gap: .5rem }
.excluded { padding: .1rem .55rem; border-radius: 1rem; background: var(--destructive-soft); color: var(--destructive); font-weight: 500 }
.withdrawn .excluded { background: var(--secondary); color: inherit }
.happening { display: flex; gap: .6rem; align-items: baseline; padding-inline: 1rem }
.happening > svg { flex: none; translate: 0 .15rem; color: var(--muted-foreground) }
.detail { margin: .2rem 1rem 0 2.6rem; color: var(--muted-foreground) }

.choices { display: grid; grid-template-columns: repeat(auto-fill, minmax(min(100%, 16rem), 1fr)); gap: .4rem }
.choice-group { display: flex; flex-wrap: wrap; gap: .4rem }
.choice-group:not(.by-age) label { flex: 1 }
.choice-group.by-age { grid-column: 1 / -1; margin-block: .25rem }
.choice-group.by-age:not(:last-child) { padding-bottom: .7rem; border-bottom: 1px solid var(--border) }
.choice-group > strong { flex-basis: 100%; min-width: 0; font-weight: 600 }
.by-age label { min-width: 5.5rem }
.choices label { width: auto; margin: 0; padding: .5rem .7rem; border: 1px solid var(--border); border-radius: var(--radius); cursor: pointer }
.choices label:has(:checked) { background: var(--destructive-soft); border-color: var(--destructive); color: var(--destructive) }
.choices input:checked { background-color: var(--destructive-fill); border-color: var(--destructive-fill) }

.verdict { display: flex; flex-wrap: wrap; align-items: center; gap: .8rem 1rem; padding: 1.1rem 1.3rem; border-radius: var(--radius); background: var(--muted) }
.verdict > svg { flex: none; width: 1.9rem; height: 1.9rem; color: var(--tone, var(--muted-foreground)) }
.verdict > hgroup { flex: 1 1 14rem; min-width: 0 }
.verdict > hgroup h2 { font-size: 1.3rem; color: var(--tone, inherit) }
.verdict hgroup p { color: var(--foreground) }
.verdict.nothing-left { --tone: var(--destructive); background: var(--destructive-soft) }
.verdict > ul { flex-basis: 100%; display: grid; grid-template-columns: repeat(auto-fit, minmax(min(100%, 24rem), 1fr)); gap: .6rem; margin: 0; padding: 0; list-style: none }
.verdict > ul:empty { display: none }
.blocker { display: flex; flex-wrap: wrap; align-items: center; gap: .5rem 1rem; margin: 0; padding: .7rem 1rem; border-radius: var(--radius); background: var(--card) }
.blocker > div { display: grid; grid-template-columns: minmax(0, 1fr); gap: .2rem; flex: 1 1 15rem; align-self: start }
.blocker > div > p { margin: 0 }
.gist { overflow: hidden; display: -webkit-box; -webkit-box-orient: vertical; -webkit-line-clamp: 2 }
.verdict.one-left { --tone: var(--warning); background: var(--warning-soft) }
.verdict.identified { --tone: var(--success); background: var(--success-soft) }

/* The list of threads */
.whats-left { display: inline-flex; flex-wrap: wrap; align-items: center; gap: .2rem .6rem }
.waiting ul { display: grid; grid-template-columns: repeat(auto-fill, minmax(min(100%, 18rem), 1fr)); gap: .8rem; margin: 0; padding: 0; list-style: none }
.waiting li { display: grid; min-width: 0; margin: 0 }
.waiting .card { display: grid; grid-template-columns: minmax(0, 1fr); align-content: start; gap: .3rem; padding: .9rem 1rem; color: inherit; text-decoration: none }
.waiting .card:hover { border-color: var(--ring) }
.waiting .card small { font-weight: 600; color: var(--primary-text) }
.waiting .errand-untangle small { color: var(--destructive) }
.waiting .errand-close small { color: var(--warning) }
.waiting strong { font-family: var(--font-heading); font-size: 1.1rem }
.waiting .whats-left { color: var(--muted-foreground) }

/* Photos */
.photos { display: flex; flex-wrap: wrap; gap: .6rem }
.photos > button { width: 9.5rem; height: 7rem; padding: 0; overflow: hidden; border-radius: var(--radius); cursor: zoom-in }
.photos img { display: block; width: 100%; height: 100%; object-fit: cover }
.photo-drop { display: flex; flex-wrap: wrap; flex: 1 1 14rem; gap: .5rem 1rem; place-content: center; align-items: center; padding: .8rem; text-align: center; border: 1px dashed var(--input); border-radius: var(--radius) }
.photo-drop.dropping { background: var(--selected) }
.viewer { width: 70rem }
.viewer-frame { height: 70dvh; margin-top: .8rem }

/* Field notes */
.lessons { display: grid; grid-template-columns: repeat(auto-fill, minmax(min(100%, 22rem), 1fr)); gap: .8rem }
.lessons .message { grid-template-rows: auto 1fr auto }
.lessons h3 { color: var(--primary-text) }
.source { font-size: .85rem }

/* People */
.people > li { flex-wrap: wrap; align-items: center; gap: .5rem .75rem }
.people > li > div { flex: 1 1 14rem }
