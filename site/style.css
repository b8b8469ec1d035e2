@import "stet/look";

/* The build works out the page's colors from this leaf green. */
@palette { color: #4d7c2a; gray: warm }

:root { --radius: 0.7rem; --font-size: 15px }

.sign-in { width: 100%; max-width: 24rem; margin-inline: auto }
.signed-out { visibility: hidden }
.sign-in-again { width: 26rem; border: 0; background: none; box-shadow: none }
.sign-in-again[open] { display: grid; gap: 1rem }
.sign-in-again > .row { order: -1 }
.sign-in-again::backdrop { background: var(--background) }
fieldset[name=code] { display: contents }

.account-link { color: inherit; text-decoration: none }
.diary p { margin: 0; overflow-wrap: anywhere }
.people > li { flex-wrap: wrap; align-items: center }
.people > li > div { flex: 1 1 14rem }
.with-side { display: grid; grid-template-columns: minmax(0, 1fr) 23rem; gap: 1.5rem; align-items: start }
.card > p { margin-block: 0 }

/* The look only narrows a form that's directly in main. */
main > .shows-saved { max-width: 32rem }

/* The worm */
.mascot { width: 13rem; max-width: 100% }
.sign-in .mascot { margin-inline: auto }
.mascot-skin, .mascot-band, .mascot-line, .mascot-snore { fill: none; stroke-linecap: round; stroke-linejoin: round }
.mascot-skin { stroke: #ec9a94; stroke-width: 28 }
.mascot-band { stroke: #d97c78; stroke-width: 3 }
.mascot-line { stroke: #38271d; stroke-width: 2.5 }
.mascot-snore { stroke: var(--muted-foreground); stroke-width: 2.5 }
@media (prefers-reduced-motion: no-preference) {
  [data-mood=hungry] .mascot-body { transform-origin: 50% 95%; animation: wiggle 0.9s ease-in-out 3 }
}
@keyframes wiggle { 30% { transform: skewX(-4deg) } 70% { transform: skewX(3deg) } }

/* The board */
.board { display: grid; grid-template-columns: minmax(0, 5fr) minmax(0, 6fr); gap: 1rem }
.verdict { justify-content: center; align-content: center; padding: 2rem }
.verdict:has([data-mood=hungry]) { background: var(--selected) }
.verdict:has([data-mood=asleep]) { background: var(--warning-soft) }
.verdict h1 { font-size: clamp(1.6rem, 3.2vw, 2.4rem); line-height: 1.12 }
.verdict .lead { font-size: 1.2rem }
.verdict .primary { min-height: 3rem; padding-inline: 1.4rem; font-size: 1.05rem }

.board-notes { display: grid; gap: inherit }
.appetite .stats { display: grid; grid-template-columns: repeat(3, minmax(0, 1fr)); gap: 1rem }
.appetite dt { font-size: 0.9rem }
.appetite dd { font-size: clamp(1.1rem, 2vw, 1.6rem) }
.menu .status { display: flex; font-weight: 600 }
.pause-reason { margin: 0; padding: 0.1rem 0 0.1rem 1rem; border-inline-start: 4px solid var(--warning-mark); color: inherit; overflow-wrap: anywhere }
.pause-reason > :first-child { font-size: 1.2rem }
.stepper { display: flex; align-items: center; gap: 0.75rem }
.stepper select { width: auto; height: 2.9rem; font-size: 1.3rem; font-weight: 650 }
.stepper button { width: 2.9rem; height: 2.9rem; border: 1px solid var(--input); border-radius: 50%; background: var(--card) }

/* The bin is the same color by day and by night, as soil is. */
.bin {
  display: grid;
  grid-template: "back_left back_right" 1fr "front_left front_right" 1fr "front front" auto / minmax(0, 1fr) minmax(0, 1fr);
  gap: 0.5rem;
  padding: 0.85rem 0.85rem 0.4rem;
  border-radius: 1.6rem;
  background: #3f5a3a;
  color: #fbf3e4;
}
.bin-front { grid-area: front; max-width: none; text-align: center; font-size: 0.72rem; letter-spacing: 0.14em; text-transform: uppercase }
[data-corner=back_left] { grid-area: back_left }
[data-corner=back_right] { grid-area: back_right }
[data-corner=front_right] { grid-area: front_right }
[data-corner=front_left] { grid-area: front_left }

.corner {
  display: flex;
  flex-direction: column;
  gap: 0.25rem;
  min-width: 0;
  min-height: 12.5rem;
  padding: 0.85rem;
  border: 0;
  border-radius: 0.95rem;
  background:
    radial-gradient(circle, #ffffff0d 1.5px, transparent 2px) 0 0 / 23px 19px,
    radial-gradient(circle, #00000033 2px, transparent 2.5px) 9px 7px / 31px 29px,
    #38271d;
  overflow-wrap: anywhere;
}
.corner.is-chosen { box-shadow: inset 0 0 0 3px #c4e67c }
.corner > header { display: flex; flex-wrap: wrap; align-items: center; justify-content: space-between; gap: 0.3rem 0.5rem }
.corner h2 { font-size: 1.05rem; color: inherit }
.corner > button { margin-top: 0.3rem }
.corner time { white-space: nowrap }
.corner button { align-self: start; border: 1px solid #fbf3e44d; background: #ffffff14; color: inherit }
.corner button:hover { background: #ffffff2b }

.corner p { margin: 0; max-width: none; font-size: 0.9rem; line-height: 1.3 }
.corner .faint { color: #dcc9b0; font-size: 0.82rem }
.soil { flex: 1 0 4.5rem; width: 100%; height: 0 }
.little-worm { fill: none; stroke: #e5938c; stroke-width: 5; stroke-linecap: round }

.tag { padding: 0.1rem 0.6rem; border-radius: 1rem; background: #ffffff24; font-size: 0.8rem; font-weight: 600 }
.tag.go { background: #c4e67c; color: #22300b }
.tag.held { background: #bcdcf5; color: #12293b }
.tag.closed { background: #f6c177; color: #3d2503 }

/* The lid check */
.lid-check { width: 100%; max-width: 52rem; margin-inline: auto }
.choices { display: grid; grid-template-columns: repeat(auto-fit, minmax(4.5rem, 1fr)); gap: 0.4rem; margin-top: auto; padding-top: 0.4rem }
.choices button { display: flex; flex-direction: column; align-self: stretch; gap: 0.1rem; height: auto; min-height: 2.75rem; padding: 0.4rem; overflow-wrap: normal }
.choices:has(> :nth-child(4)) button { white-space: normal }
.choices .soil { flex: none; height: 2.6rem; min-height: 0 }
.choices button[aria-pressed=true] { border-color: #c4e67c; background: #c4e67c2e; box-shadow: inset 0 0 0 2px #c4e67c; font-weight: 650 }
.corner .caution { color: #f6c177; font-weight: 600 }
.lid-check .bin { grid-template-rows: none } /* so that a question in one row doesn't stretch the other */
.lid-check:has(.which-food) .choices { margin-top: 0 }
.which-food { display: grid; gap: 0.25rem; margin-top: 0.5rem }
.which-food .choices { grid-template-columns: repeat(auto-fit, minmax(7rem, 1fr)) }
.which-food .choices button { justify-content: center }

/* The button, and any refusal, stay in view above a phone's nav. That's the look's bars, less its top one. */
.lid-check { --nav-height: calc(var(--look-bars) - 3.25rem); --footer-height: 4rem }
.lid-check > footer { position: sticky; bottom: var(--nav-height); order: 1; height: var(--footer-height); margin: 0; padding-block: 0.6rem; background: var(--background) }
.lid-check > footer button { height: 100% }
.lid-check > .form-error { position: sticky; bottom: calc(var(--nav-height) + var(--footer-height)) }
.lid-check .corner button { scroll-margin-bottom: calc(var(--nav-height) + var(--footer-height)) }
.which-food .choices { scroll-margin-bottom: calc(var(--nav-height) + var(--footer-height) + 5rem) } /* with room for a refusal */

/* Trouble */
.signs { display: flex; flex-flow: row wrap; gap: 0 1.5rem }
.signs label { padding-block: 0.4rem }
.trouble { --gap: 0.25rem; background: var(--warning-soft); overflow-wrap: anywhere }
.trouble small { white-space: normal }

/* The weekly chart */
.chart { display: grid; gap: 0.5rem; margin-inline: 0 }
.chart h2 { color: var(--foreground) }
.chart ol { display: grid; grid-auto-flow: column; grid-auto-columns: minmax(0, 1fr); margin: 0; padding: 0; max-width: none; list-style: none; text-align: center }
.chart li { margin: 0 }
.chart small { display: block; padding: 0.35rem 0.2rem 0; color: var(--muted-foreground); line-height: 1.2 }
.bars { display: flex; align-items: end; justify-content: center; gap: 3px; height: 10rem; padding: 1.4rem 0.15rem 0; border-bottom: 1px solid var(--border) }
.bar { position: relative; flex: 0 1 2.2rem; height: var(--length); border-radius: 0.3rem 0.3rem 0 0; background: var(--series) }
.bar span { position: absolute; inset: auto auto 100% 50%; translate: -50%; white-space: nowrap; font-size: 0.8rem; font-weight: 600 }
.key::before { content: ""; display: inline-block; width: 0.7rem; height: 0.7rem; margin-inline-end: 0.35rem; border-radius: 0.2rem; background: var(--series) }
.buried { --series: #e09a3e }
.finished { --series: var(--chart-1) }

/* The keeper's round */
.watched { display: grid; grid-template-columns: min(8.5rem, 28%) minmax(0, 1fr); gap: 0.2rem 1rem; align-content: center; overflow-wrap: anywhere }
.watched .soil { grid-row: span 3; height: 100%; min-height: 5rem; border-radius: 0.7rem; background: #38271d }
.watched p, .watched .row { margin: 0 }
.keeper-alerts { display: flex; flex-wrap: wrap; gap: 0.5rem 1rem }
.keeper-alerts:not(:has(.alert)) { display: none }
.keeper-alerts .alert { flex: 1 1 20rem; max-width: none; margin: 0 }

@media (max-width: 52rem) {
  .board, .with-side { grid-template-columns: minmax(0, 1fr) }
  .chart small { font-size: 0.7rem }
  .verdict { padding: 1.25rem }
  .verdict .mascot { width: 8rem }
  .bin { padding: 0.5rem 0.5rem 0.3rem; gap: 0.35rem }
  .corner { padding: 0.65rem }
  .bar span { font-size: 0.65rem }
  .choices { grid-template-columns: 1fr }
  .choices button { flex-direction: row; justify-content: start; gap: 0.4rem }
  .choices .soil { width: 2.6rem; height: 1.6rem }
}

/* A phone has no room for sixteen numbers side by side, so each week of the chart is a row. */
@media (max-width: 40rem) {
  .chart ol { grid-auto-flow: row; text-align: start }
  .chart li { display: grid; grid-template-columns: 4.5rem minmax(0, 1fr); align-items: center }
  .chart small { order: -1; padding: 0; font-size: 0.8rem }
  .bars { flex-direction: column; align-items: start; gap: 2px; height: auto; padding: 0.3rem 2.2rem 0.3rem 0; border-bottom: 0; border-left: 1px solid var(--border) }
  .bar { flex: none; width: var(--length); height: 0.9rem; border-radius: 0 0.3rem 0.3rem 0 }
  .bar span { inset: 0 auto 0 100%; translate: 0.3rem; font-size: 0.8rem; line-height: 0.9rem }
}

/* On a short phone, the worm makes way for the feeding form's button. */
@media (max-width: 52rem) and (max-height: 45rem) {
  .verdict:has(form) .mascot { display: none }
}
