@import "stet/look";

/* Indigo on warm paper, with amber for the wax. */
@palette { color: #2b4c7e; gray: warm }

:root {
  --font-heading: "Iowan Old Style", "Hiragino Mincho ProN", "Yu Mincho", Georgia, "Liberation Serif", serif;
  --wax: light-dark(#c98a1b, #a3701a);
  --moss: light-dark(#5b8a4e, #86b577);
  --wet-wood: light-dark(#fffaf0, #3a332b);
  --waxed-wood: light-dark(#5c3d1e, #e8cfa6);
}

.me { color: inherit; text-decoration: none }
.pair { display: grid; grid-template-columns: 1fr 1fr; gap: 1rem }
.short-form { max-width: 30rem }
.long-form { max-width: 48rem }
.plan-fields { display: grid; grid-template-columns: repeat(auto-fill, minmax(6.5rem, 1fr)); gap: 1rem; margin-bottom: .5rem }
legend { font-weight: 700 }

/* A name, with its details under it */
.titled { display: grid }
.titled small { color: var(--muted-foreground); font-weight: 400 }

.days { display: inline-grid; gap: .2rem; min-width: 6.5rem }
.meter { display: block; height: 5px; border-radius: 3px; background: var(--border); overflow: hidden }
.meter > span { display: block; height: 100%; background: var(--wax) }
.complete .meter > span { background: var(--moss) }

.tank-cards { display: grid; grid-template-columns: repeat(auto-fill, minmax(min(100%, 26rem), 1fr)); gap: 1.25rem }
.tank-card { --gap: .9rem }
.tank-card.ready { border-color: var(--moss) }
.tank-card h2, .tank-card p { margin: 0 }
.tank-foot { justify-content: space-between; margin-top: auto }
.tank-top { display: grid; grid-template-columns: 6.5rem minmax(0, 1fr); gap: 1.1rem; align-items: end }
.tank-top .stack { --gap: .4rem }
.tank-top .row { justify-content: space-between }
.all-ready { display: flex; gap: .5rem; align-items: center; color: var(--success) }
.lifted-out { color: var(--warning) }
.holdups { display: grid; gap: .35rem; margin: 0; padding: 0; list-style: none }
.holdups:not(:has(li)) { display: none }
.holdups li { margin: 0; padding-inline-start: .7rem; border-inline-start: 3px solid var(--warning-mark); overflow-wrap: anywhere }
.holdups .done { border-color: var(--moss) }

.tank-drawing { position: relative; height: 6rem; border: 3px solid var(--input); border-top: 0; border-radius: 0 0 .8rem .8rem; overflow: hidden }
.bath { position: absolute; inset: .7rem 0 0; background: var(--wax) }
.planks { position: absolute; inset: 1.5rem .5rem .45rem; display: flex; justify-content: center }
.plank { flex: 0 1 .8rem; display: flex; align-items: end; margin-inline: 2%; border-radius: 3px; background: var(--wet-wood); overflow: hidden }
.plank > span { flex: 1; background: var(--waxed-wood) }
.plank.ready > span { background: var(--moss) }
.planks:has(.plank:nth-child(12)) .plank { margin-inline: 0; border-radius: 0 }

.ladder { display: flex; gap: 3px; margin: 0; padding: 0; list-style: none; font-size: .8rem; color: var(--muted-foreground) }
.ladder li { flex: 1; min-width: 0; margin: 0; padding-top: .25rem; border-top: 5px solid var(--border); overflow: hidden }
.ladder .reached { border-color: var(--wax) }
.ladder [aria-current] { min-width: fit-content; color: var(--foreground); font-weight: 700 }

/* The question before an advance has a line for each object that it names. */
.question p { max-height: 65dvh; overflow-y: auto; white-space: pre-line; overflow-wrap: anywhere }

/* An object's screen, and a tank's */
.name-link { color: var(--primary-text); font-weight: 600; text-decoration: none }
.name-link:hover { text-decoration: underline }
.holdup { display: block; color: var(--warning) }
.holdup::first-letter { text-transform: uppercase }
.notes { white-space: pre-wrap; overflow-wrap: anywhere }
.main-and-side { display: grid; grid-template-columns: minmax(0, 1fr) 20rem; gap: 2.5rem; align-items: start; margin-top: 2rem }
.tank-journal { margin-top: 2rem }
.flow > .alert { max-width: none }
.main-and-side > .stack { --gap: 2rem }
.main-and-side section { display: grid; grid-template-columns: minmax(0, 1fr); gap: .6rem }
.steps li { display: grid; grid-template-columns: 3rem 1fr; align-items: center }
.steps [aria-current] { font-weight: 700 }
.journal { overflow-wrap: anywhere }
:is(.journal, .destinations, .stays, .batch-list) :is(div, small) { white-space: normal }
@media (max-width: 64rem) {
  .main-and-side { grid-template-columns: minmax(0, 1fr) }
}

.weight-chart { display: grid; grid-template-columns: auto minmax(0, 1fr); gap: .3rem .6rem; margin: .5rem 0; font-size: .8rem }
.weight-chart > svg { width: 100%; height: 13rem; overflow: visible }
.weight-chart rect { fill: var(--wax) }
.weight-chart text { fill: var(--foreground) }
.weight-chart line { stroke: var(--primary-text); stroke-width: 1.5 }
.weight-chart circle { fill: var(--primary-text) }
.weight-chart figcaption { grid-column: 2; display: flex; justify-content: space-between }
/* The padding puts these labels level with the highest point and the lowest. */
.weight-axis { display: grid; align-content: space-between; justify-items: end; padding: 2.3rem 0 .7rem }
.weight-axis.single { align-content: center }

/* Batches. A tick is above its row's link, and has room round it for a finger. */
.tick { position: relative; z-index: 1; display: inline-flex; margin: -.85rem 0 -.65rem -.75rem; padding: .75rem; vertical-align: middle; cursor: pointer }
.choice-bar { --gap: .5rem }
.list-form { --code-min-height: 10rem; --code-max-height: 24rem }
.list-form * { tab-size: 12 }
#faults { max-height: 16rem; overflow-y: auto; overflow-wrap: anywhere }
#faults ul { margin: 0; padding: 0; list-style: none }
.list-preview { width: 48rem }
.step-change { display: grid; gap: .5rem; align-content: start }
.batch-list { max-height: 45dvh; margin-block: 0; padding-inline: .75rem; border: 1px solid var(--border); border-radius: var(--radius); overflow-y: auto; overflow-wrap: anywhere }
.batch-list .stop small { color: var(--warning) }

/* The calendar */
.timeline { overflow-x: auto }
.timeline-rows { display: grid; grid-template-columns: fit-content(10rem) 1fr; gap: .4rem 1rem; align-items: center; min-width: 56rem; padding-inline-end: 2.5rem }
.track { position: relative; height: 1.9rem; font-size: .8rem }
.track > * { position: absolute; inset-block: 0 }
.months { grid-column: 2; height: 1.3rem; color: var(--muted-foreground); white-space: nowrap }
.months > span { padding-inline-start: .3rem; border-inline-start: 1px solid var(--input) }
.bar { display: flex; align-items: center; min-width: 4px; border-inline-end: 2px solid var(--card); border-radius: 4px; overflow: hidden }
.bar > span { position: relative; padding-inline-start: .4rem }
.bar > .wax { position: absolute; inset: 0; background: var(--wax) }
.today { inset-block: -.2rem; border-inline-start: 2px solid var(--primary-text) }

.month-heading { margin-top: 1.75rem }
.month { display: grid; grid-template-columns: repeat(7, minmax(0, 1fr)); gap: 4px }
.month .weekday { padding: 0 .5rem; color: var(--muted-foreground); font-size: .85rem }
.day { display: grid; align-content: start; gap: 3px; min-height: 5.5rem; padding: .4rem; border: 1px solid var(--border); border-radius: var(--radius); background: var(--card) }
.day time { padding-inline: .2rem; color: var(--muted-foreground); font-size: .85rem }
.day[aria-current] { border-color: var(--primary-text); box-shadow: 0 0 0 1px var(--primary-text) }
.day[aria-current] time { color: var(--primary-text); font-weight: 700 }
.event { padding: .15rem .35rem; border-radius: 4px; background: var(--muted); color: inherit; font-size: .8rem; text-decoration: none; overflow-wrap: anywhere }
.event.of-tank { background: var(--selected); color: var(--primary-text); font-weight: 600 }
.event:hover { text-decoration: underline }
.weekday-2 { grid-column: 2 } .weekday-3 { grid-column: 3 } .weekday-4 { grid-column: 4 }
.weekday-5 { grid-column: 5 } .weekday-6 { grid-column: 6 } .weekday-7 { grid-column: 7 }
@media (max-width: 48rem) {
  .month { display: flex; flex-direction: column }
  .month .weekday, .day.quiet { display: none }
  .day { min-height: 0 }
}

/* The weighing sheet */
.fitted { width: auto }
.other-tanks { justify-content: center; margin-top: .5rem }
.weigh-sheet > li { display: grid; grid-template-columns: 2fr 1fr 11rem 13rem; gap: .5rem 1rem; align-items: center; min-height: 4rem }
.weigh-sheet .badge { justify-self: start }
:is(.weigh-sheet, .stats) .status { white-space: normal }
.weigh-sheet form { display: grid; grid-template-columns: 1fr auto; gap: .5rem }
.weigh-sheet form > :is(.field-error, .form-error) { grid-column: 1 / -1; order: 1 }
.weigh-sheet input { min-width: 0; width: 100%; text-align: end }
@media (max-width: 48rem) {
  .weigh-sheet > li { grid-template-columns: 1fr 10rem }
}

/* Signing in */
main > .sign-in { margin-top: 8vh }
.sign-in { width: 100%; max-width: 26rem; margin-inline: auto }
.emblem { width: 2.5rem; height: 2.5rem; color: var(--wax) }
.signed-out { visibility: hidden }
.sign-in-again { width: 26rem; border: 0; background: none; box-shadow: none }
.sign-in-again[open] { display: grid; gap: 1rem }
.sign-in-again > .row { order: -1 }
.sign-in-again::backdrop { background: var(--background) }
fieldset[name=code] { display: contents }
