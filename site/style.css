@import "stet/look";

/* The colors are a darkroom's: warm grays, under the red of a safelight. */
@palette { color: #b4361f; gray: warm }

:root {
  --font-heading: "Iowan Old Style", "Palatino Linotype", Palatino, Georgia, serif;
  --font-size: 15px;
  --radius: 0.5rem;
}

.brand { font-family: var(--font-heading); font-size: 1.2rem }
h1 { font-size: 2rem }
h2 { font-family: var(--font-heading); font-size: 1.4rem }
dialog h2 { overflow-wrap: anywhere }
form.card { align-content: start }

/* Signing in */
.welcome { display: flex; flex-wrap: wrap; align-items: center; gap: 2rem 4rem; min-height: 80dvh; align-content: center }
.welcome > :first-child { flex: 1 1 24rem }
.welcome h1 { font-size: clamp(2.25rem, 6vw, 3.5rem) }
.welcome hgroup p { margin-top: 0.5rem; font-size: 1.15rem }
.welcome .wall { grid-template-columns: repeat(3, 1fr); margin-top: 1.5rem }
.sign-in { width: 100%; max-width: 24rem; margin-inline: auto }
.signed-out { visibility: hidden }
.sign-in-again { width: 26rem; border: 0; background: none; box-shadow: none }
.sign-in-again[open] { display: grid; gap: 1rem }
.sign-in-again > .row { order: -1 }
.sign-in-again::backdrop { background: var(--background) }
fieldset[name=code] { display: contents }

/* Meetings */
.date-tile {
  display: grid; flex: none; width: 3.25rem; overflow: hidden; text-align: center;
  border: 1px solid var(--border); border-radius: var(--radius); background: var(--card);
}
.date-tile > span {
  font-size: 0.7rem; font-weight: 600; letter-spacing: 0.08em; text-transform: uppercase;
  background: var(--primary); color: var(--primary-foreground);
}
.date-tile > b { font: 600 1.35rem/1.5 var(--font-heading) }
.meetings > li { position: relative; align-items: center }
.meetings small { white-space: normal }
.meetings a { font: 600 1.1rem var(--font-heading); color: inherit; text-decoration: none }
.meetings a::after { content: ""; position: absolute; inset: 0 }
.meetings > li:hover a { color: var(--primary-text) }
.meeting-header { display: flex; align-items: center; gap: 1rem }
.meeting-header hgroup { flex: 1 1 14rem; overflow-wrap: anywhere }

.desk {
  display: flex; flex-wrap: wrap; align-items: center; justify-content: space-between; gap: 0.75rem 1.5rem;
  padding: 0.875rem 1.125rem; border-radius: var(--radius); background: var(--muted);
}
.desk > p { flex: 1 1 18rem; margin: 0 }
.steady { display: grid; align-items: center }
.steady > span, .steady::before, .steady::after { grid-area: 1 / 1 }
.steady::before { content: attr(data-first); visibility: hidden }
.steady::after { content: attr(data-last); visibility: hidden }
.desk :is(button, .button):not(.primary, .ghost) { background: var(--card); box-shadow: 0 0 0 1px var(--border) }
.tasks { display: grid; gap: 0.375rem; margin-inline: 0; padding: 0; list-style: none }
.tasks:empty { display: none }
.tasks > .desk { margin: 0; padding-block: 0.5rem; border-inline-start: 3px solid var(--primary) }
.desk progress { display: block; max-width: 20rem; margin-top: 0.375rem }

/* Prints */
cite { font-family: var(--font-heading); overflow-wrap: anywhere }
.wall {
  display: grid; grid-template-columns: repeat(auto-fill, minmax(min(11.5rem, 45%), 1fr)); gap: 1.25rem;
  margin: 0; padding: 0; list-style: none;
}
.wall > li { display: grid; align-content: start; gap: 0.375rem; min-width: 0 }
.mount {
  position: relative; display: grid; place-items: center; min-height: 8.5rem; padding: 1.5rem 1.375rem;
  border: 0.7rem solid #faf6ee; border-radius: 2px; outline: 1px solid var(--border);
  background: radial-gradient(circle at 30% 20%, var(--tone), #1f1b19 95%); color: #f6efe4;
  box-shadow: 0 3px 10px rgb(0 0 0 / 0.16); text-align: center; print-color-adjust: exact;
}
/* These are the tones of plain silver, sepia, cyanotype and selenium prints. */
.tone-0 { --tone: #625b54 }
.tone-1 { --tone: #7d5630 }
.tone-2 { --tone: #2b5a80 }
.tone-3 { --tone: #664653 }
.mount cite { font-size: 1.1rem; line-height: 1.25 }
.caption { display: flex; align-items: center; justify-content: space-between; gap: 0.5rem; font-size: 0.9rem }
.correct-button { justify-self: start; margin: -0.375rem -0.5rem 0 }
.entry-panel { display: grid; gap: 1.25rem; margin-top: 0.25rem }
.entry-panel .columns { column-gap: 3rem }
.entry-panel .stack { --gap: 0.5rem }
#second-tries cite { font-size: 1.1rem }
.entry-form { display: flex; flex-flow: row nowrap; align-items: start; gap: 0.5rem }
.entry-form > div { flex: 1; min-width: 0 }
.titles { display: flex; flex-wrap: wrap; gap: 0.5rem; margin: 0; padding: 0; list-style: none }
.titles > li { padding: 0.25rem 0.75rem; border: 1px solid var(--border); border-radius: 2px; background: var(--card) }

/* Awards */
.gold { --metal: #d9a521; --shine: #fbe9a6 }
.silver { --metal: #a3abb5; --shine: #f1f4f7 }
.mount.gold, .mount.silver { outline: 4px solid var(--metal) }
.award { white-space: nowrap }
.award:is(.gold, .silver)::before {
  content: ""; display: inline-block; width: 1em; height: 1em; margin-inline-end: 0.375em;
  vertical-align: -0.15em; border-radius: 50%; print-color-adjust: exact;
  background: radial-gradient(circle at 35% 30%, var(--shine), var(--metal) 70%);
  box-shadow: inset 0 0 0 1px rgb(0 0 0 / 0.2);
}
.credit:not(.muted) { font-weight: 600; overflow-wrap: anywhere }
.caption + small { margin-top: -0.375rem }
.promotions { display: grid; gap: 0.5rem; margin-inline: 0; padding: 0; list-style: none }
.promotions > li {
  display: flex; align-items: center; gap: 0.75rem; padding: 0.875rem 1.125rem; border-radius: var(--radius);
  font: 1.15rem var(--font-heading); background: linear-gradient(100deg, #fbe9a6, #e9c45a); color: #1f1b19;
}

/* Judging on screen */
.wall.judging { grid-template-columns: repeat(auto-fill, minmax(19rem, 1fr)); gap: 1.75rem 1.5rem }
.remark { display: block; font-size: 0.9rem; color: var(--muted-foreground); overflow-wrap: anywhere; white-space: pre-line }
.remark-button { justify-self: start }
.print-number { position: absolute; top: 0.25rem; left: 0.5rem; font-size: 0.95rem }
.marks { display: grid; grid-template-columns: repeat(4, auto) min-content; gap: 0.25rem; margin-top: 0.25rem }
.marks > button { min-height: 2.5rem; padding-inline: 0.25rem; line-height: 1.1; white-space: normal }
.marks > [aria-pressed=true] { background: var(--foreground); color: var(--background) }
.marks > [aria-pressed=true]:is(.gold, .silver) {
  background: linear-gradient(var(--shine), var(--metal)); color: #1f1b19; border-color: var(--metal);
}

/* Judging on paper */
.print-table { max-width: 52rem }
.print-table td { padding-block: 0.375rem }
.print-table :is(td, th):first-child { width: 2.5rem; padding-inline-end: 0.5rem }
.print-table cite { margin-inline-end: 0.5rem; font-size: 1.05rem }
.print-table .marks { margin: 0 }
.print-table .marks > button { padding-inline: 0.625rem }
.print-table .changed { margin-inline-start: 0.5rem }
.print-table tr:has(.changed) { --row-background: rgb(217 165 33 / 0.14) }
.boxes { display: flex; justify-content: end; gap: 0.25rem 1rem }
.box { display: inline-flex; align-items: center; gap: 0.375rem; white-space: nowrap }
.box::before { content: ""; width: 1.25rem; height: 1.25rem; border: 1px solid currentColor }
.paper hgroup { overflow-wrap: anywhere }
@media print { .screen-only { display: none } }
.checker-form { display: flex; flex-flow: row wrap; gap: 0.5rem }
.checker-form > button { align-self: end }

/* Progress */
.progress-card { overflow: hidden; border-radius: calc(var(--radius) * 1.5); background: #1f1b19; color: #f6efe4 }
.film {
  --holes: repeating-linear-gradient(90deg, transparent 0 8px, #5a524b 8px 18px, transparent 18px 26px);
  display: flex; flex-wrap: wrap; gap: 6px; margin: 0; padding: 22px 12px; list-style: none;
  background: var(--holes) 0 7px / 100% 8px no-repeat, var(--holes) 0 calc(100% - 7px) / 100% 8px no-repeat, #0d0b0a;
}
.film > li {
  display: grid; place-items: center; flex: 1 1 6rem; min-height: 4.75rem; margin: 0; padding: 0.25rem; border-radius: 3px;
  font: 1.1rem var(--font-heading); text-align: center; overflow-wrap: anywhere; background: #292421; color: #b3a99e;
}
.film > .passed { background: #6b3a22; color: #f6efe4 }
.film > [aria-current] { background: linear-gradient(140deg, #ffd98a, #ee8a3a); color: #1f1b19; font-weight: 700 }
.goal { display: flex; flex-wrap: wrap; gap: 1.25rem 2.5rem; padding: 1.375rem 1.5rem 1.5rem }
.goal > :first-child { flex: 1 1 20rem }
.goal small { display: block; margin-bottom: 0.375rem; color: #c4baae }
.needs { font: 1.45rem/1.25 var(--font-heading) }
.points { display: inline-flex; align-items: center; gap: 0.625rem; white-space: nowrap }
.points .number { min-width: 3.75rem; text-align: end }
.bar { width: 5.5rem; height: 0.5rem; overflow: hidden; border-radius: 1rem; background: rgb(128 118 108 / 0.3) }
.bar > span { display: block; height: 100%; background: #ee8a3a }
.goal .points { min-height: 1.9rem }
.goal .number { text-align: start }
.judge-slots { display: flex; flex-wrap: wrap; gap: 0.375rem; margin: 0; padding: 0; list-style: none }
.judge-slots > li { margin: 0; padding: 0.2rem 0.75rem; border: 1px solid #ee8a3a; border-radius: 1rem }
.judge-slots > .vacant { border: 1px dashed #857a6f; color: #b3a99e }
/* The dates sort by a number, which the table would otherwise align as one. */
.outings .numeric { padding-inline-end: 0; text-align: start }
.outings .numeric .table-sort { flex-direction: row }
.outings cite + button { margin-inline-start: 0.25rem; vertical-align: middle }
.standings td { padding-block: 0.5rem }
.standings-search { max-width: 16rem }
.who { display: inline-flex; align-items: center; gap: 0.625rem }

/* People */
#guests > li { align-items: center }
.guest-name { overflow-wrap: anywhere }
#guests + form { max-width: 28rem }

/* Grades */
.rung {
  display: grid; place-items: center; flex: none; width: 2.25rem; height: 2.25rem; border-radius: 50%;
  font: 600 1.05rem var(--font-heading); background: #1f1b19; color: #ffd98a;
}
.rungs b { font: 600 1.1rem var(--font-heading) }
.how { display: grid; gap: 0.75rem; margin-inline: 0; padding: 0; list-style: none }
.grade-fields { display: grid; grid-template-columns: 1fr 11rem; align-items: start; gap: 0.75rem }

@media (width < 40rem) {
  .welcome .wall { display: none }
  .print-table .marks { grid-template-columns: 1fr 1fr min-content; min-width: max-content }
  .print-table .marks > button { padding-inline: 0.25rem }
  .print-table .take-back { grid-area: 1 / 3 / 3 }
  .print-table:has(.marks) :is(td, th) { min-width: 0; padding-inline-end: 0.25rem }
  .print-table:has(.marks) :is(td, th):not(:first-child) { padding-inline-start: 0.25rem }
  .boxes { display: grid; grid-template-columns: auto auto }
  .judging .mount { min-height: 6rem }
  .film > li { min-height: 2.75rem; font-size: 0.95rem }
}
