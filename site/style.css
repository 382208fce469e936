@import "stet/look";

@palette { color: #e9b96e; gray: cool }

:root {
  --night: #120e26;
  --raised: #1e1839;
  --line: #372d5c;
  --salt: #f6eff2;
  --haze: #b3a7cf;
  --gold: #ffd98a;
  --font-heading: "Iowan Old Style", "Palatino Linotype", Palatino, Georgia, "Liberation Serif", serif;
  background: var(--night);
}

main {
  display: grid;
  grid-template: "stage panel" minmax(0, 1fr) "dock panel" auto / minmax(0, 1fr) 22rem;
  height: 100dvh;
  background: var(--night);
  color: var(--salt);
}

h1, h2 { margin: 0; font-family: var(--font-heading); font-weight: 400; letter-spacing: 0 }

/* Labels are in small capitals, and what's said to the player is in italics. */
.figure dt, .thirds dt, aside nav h2 { color: var(--haze); font-size: 0.72rem; letter-spacing: 0.08em; text-transform: uppercase }
.brief blockquote, .verdict, .finding, .bare, .offer { font: italic 1.15rem/1.4 var(--font-heading) }

/* The buttons that are left out have looks of their own. */
main button:not(.plain, .dip, .primary, .danger) {
  &:where(:not(table *)) { border: 1px solid var(--line); background: var(--raised); color: var(--salt) }
  &:hover { border-color: var(--haze) }
  &[aria-pressed=true] { border-color: var(--gold); color: var(--gold) }
}

/* The heading and the tools float over the sky. */
main > header { grid-area: stage; z-index: 1; align-self: start; padding: 1.25rem 1.75rem; pointer-events: none }
h1 { width: fit-content; font-size: 2.1rem; font-style: italic }
main > header p { max-width: 15rem; margin: 0.2rem 0 0; color: var(--haze) }

.tools { grid-area: stage; z-index: 1; place-self: start end; display: flex; gap: 0.5rem; padding: 1.25rem }

/* On a small lake, the whole heading would reach the gown. */
@media (max-width: 60rem), (max-height: 30rem), (max-width: 66rem) and (max-height: 36rem), (max-aspect-ratio: 6/5) {
  main > header, .tools { padding: 0.75rem }
  h1 { max-width: 6rem; font-size: 1.35rem; line-height: 1.1 }
  main > header p { display: none }
}

/* The picture is cropped to fill the stage, though never so far as to cut off the neckline. */
.stage { grid-area: stage; position: relative; overflow: hidden; container-type: size }
.stage canvas { position: absolute; inset: 0; width: 100%; height: 100%; max-width: 330cqh; margin-inline: auto; object-fit: cover }

/* The advice's row has a fixed height, so the lake doesn't move as the words change. */
.dock { grid-area: dock; display: grid; grid-template: 1.75rem auto auto / minmax(6.5rem, 1fr) minmax(0, 15rem) minmax(6.5rem, 1fr); align-items: center; gap: 0.5rem 2rem; padding: 0.5rem 1.25rem 1rem }
.figure { display: block; margin: 0 }
.figure:has(#stiff) { text-align: end }
.figure dd { margin: 0; font: 1.7rem/1.15 var(--font-heading); font-variant-numeric: lining-nums tabular-nums; white-space: nowrap }
.figure small { color: var(--haze); font-size: 0.95rem }

.advice { grid-column: 1 / -1; justify-self: center; margin: 0; padding: 0.25rem 0.9rem; border-radius: 1rem; font-size: min(1rem, 1.75vw); line-height: 1.15; text-align: center }
.advice.urgent { background: var(--gold); color: #2a1735; font-weight: 600 }

.forecast { grid-column: 1 / -1; position: relative; height: 3.2rem; overflow: hidden; mask-image: linear-gradient(to right, transparent, #000 8%, #000 92%, transparent) }
.forecast > * { position: absolute; display: flex; align-items: center; justify-content: center; white-space: nowrap }
.gust { top: 0; height: 1.7rem; gap: 0.3rem; border-inline: 2px solid var(--night); border-radius: 0.5rem; background: var(--raised); color: var(--haze) }
.gust.blowing { background: #3d3170; color: var(--salt) }
.mark { bottom: 0; height: 1.25rem; border-radius: 0.3rem; background: var(--gold); color: #2a1735; font-size: 0.78rem; font-weight: 600 }
.now { top: 0; bottom: 0; width: 2px; background: #fff; box-shadow: 0 0 0 1px var(--night) }

.dip {
  flex-direction: column;
  gap: 0;
  height: 3.75rem;
  padding-inline: 0;
  border: 0;
  border-radius: 2rem;
  background: linear-gradient(#ffe6b0, #eeb764);
  box-shadow: 0 4px 0 #9a6a2c;
  color: #2a1735;
  font-size: 1.15rem;
  font-weight: 600;
  line-height: 1.2;
  touch-action: none;
  -webkit-user-select: none;
  user-select: none;
}
.dip small { color: #5b3d3a; font-size: 0.75rem; font-weight: 400 }
.dip[aria-pressed=true] { translate: 0 3px; background: linear-gradient(#fff, #f3d3d6); box-shadow: 0 1px 0 #9a6a2c, 0 0 2rem #f7ae9c88 }

aside { grid-area: panel; display: flex; flex-direction: column; gap: 1.25rem; overflow-y: auto; padding: 1.5rem; border-inline-start: 1px solid var(--line) }
.brief { display: flex; flex-direction: column; gap: 0.7rem; min-height: 12.5rem; flex: none }
.brief h2 { font-size: 1.9rem }
.brief blockquote { margin: 0; padding: 0; border: 0; color: var(--salt) }
.client { margin: 0; color: var(--haze) }
.actions, .winds { display: flex; flex-wrap: wrap; gap: 0.5rem }
.actions { margin-top: auto; padding-top: 0.3rem }
.by-eye { display: flex; align-items: center; gap: 0.4rem; margin: 0; color: var(--haze); font-size: 0.88rem }
.by-eye.earned { color: var(--gold) }

aside nav { display: grid; grid-template-columns: 1fr 1fr; gap: 0.6rem; padding-top: 1.25rem; border-top: 1px solid var(--line) }
aside nav h2 { grid-column: 1 / -1; font-family: var(--font-sans); line-height: normal }
.orders { grid-column: 1 / -1; display: grid; grid-template-columns: repeat(3, 1fr); gap: 0.6rem }
.tile { display: grid; align-content: start; justify-items: center; gap: 0.15rem; padding: 0.6rem 0.25rem 0.5rem; border: 1px solid var(--line); border-radius: 0.6rem; background: var(--raised); color: var(--salt); font-size: 0.82rem }
.tile svg { width: 4.6rem; height: 4.5rem; fill: #cfc3e6 }
.best { color: #857aa6 }
.best.earned { color: var(--gold) }
.best-by-eye { color: var(--haze) }
.tile:hover { border-color: var(--haze) }
.tile[aria-pressed=true] { border-color: var(--gold); color: var(--gold) }
.tile[aria-pressed=true] svg { fill: var(--gold) }

.help { display: grid; gap: 0.4rem; margin: 0; padding-inline-start: 1.1rem; color: var(--haze); font-size: 0.88rem }

/* The panel goes below the lake when it would leave the hem too little room to swing. */
@media (max-width: 52rem), (max-aspect-ratio: 6/5), (max-width: 60rem) and (max-height: 30rem) {
  main { grid-template: "stage" max(17rem, min(100svh - 14rem, 115vw)) "dock" auto "panel" auto / minmax(0, 1fr); height: auto }
  .dock { grid-template: 2rem auto auto / minmax(4.5rem, 1fr) minmax(0, 9rem) minmax(4.5rem, 1fr); gap: 0.4rem 0.8rem; padding-inline: 0.75rem }
  .advice, .gust { font-size: 0.82rem }
  .figure dt { font-size: 0.62rem }
  .figure dd { font-size: 1.35rem }
  .figure small { font-size: 0.75rem }
  aside { border-inline-start: 0; border-top: 1px solid var(--line) }
  .brief { min-height: 0 }

  /* If that's a phone on its side, the dock goes beside the lake, and the tools go with it. */
  @media (max-height: 30rem) and (orientation: landscape) {
    main { grid-template: "stage dock" min(100svh, 57vw) "panel panel" auto / minmax(0, 1fr) minmax(0, 1fr) }
    .tools { grid-area: dock }
    .dock { align-self: end; column-gap: 0.4rem }
  }
}

dialog.viewer, dialog.gallery, dialog.roll { border: 1px solid var(--line); background: var(--night); color: var(--salt) }
dialog::backdrop { background: #07051299 }

dialog.viewer { display: flex; flex-direction: row; gap: 0; width: fit-content; max-width: calc(100vw - 1.5rem); max-height: calc(100dvh - 1.5rem); padding: 0 }
.viewer canvas { flex: none; align-self: center; width: min(70dvh, 100vw - 23rem); height: auto; margin: 0; outline: 0 }
.notes { display: flex; flex-direction: column; justify-content: safe center; gap: 0.6rem; width: 20rem; margin: 0; padding: 0 1.5rem 1rem; overflow-y: auto }
.notes > * { flex: none }
.notes h2 { font-size: 1.7rem }
.notes p { margin: 0 }
.caption { color: var(--gold) }
.notes p:last-of-type { margin-bottom: 1rem }
.choices { display: grid; gap: 0.6rem }
.redo { grid-column: 1 / -1; display: grid; grid-template-columns: 1fr 5rem; gap: 0.6rem }
.redo select { min-width: 0; border-color: var(--line); background-color: var(--raised); color: var(--salt) }

/* Close stays in sight, however far the notes are scrolled. */
.notes header { position: sticky; top: 0; z-index: 1; padding-block: 0.75rem 0.4rem; background: var(--night) }
dialog.viewer, .notes { scroll-padding-top: 4rem }

.thirds { display: grid; grid-template-columns: repeat(3, 1fr); gap: 0.5rem; margin: 0; text-align: center }
.thirds div { display: block; padding: 0.3rem 0; border: 1px solid var(--line); border-radius: 0.5rem }
.thirds .worst { border-color: var(--gold); color: var(--gold) }
.thirds dd { margin: 0; font: 1.35rem/1.15 var(--font-heading); font-variant-numeric: lining-nums }
.key { display: flex; flex-wrap: wrap; gap: 0.2rem 1rem; margin: 0; padding: 0; color: var(--haze); font-size: 0.88rem }
.key li { display: flex; align-items: center; gap: 0.5rem; margin: 0 }
.key li::before { content: ""; width: 1rem; height: 1rem; border-radius: 0.2rem }
.outside::before { background: repeating-linear-gradient(135deg, #ff7d50 0 4px, #7a1c08 4px 6px) }
.missing::before { background: #3290e0 }

/* A portrait's notes go below its picture when there's no room for them beside it. */
@media (max-width: 52rem), (max-aspect-ratio: 6/5) {
  dialog.viewer { flex-direction: column }
  .viewer canvas { width: min(46dvh, 100vw - 2rem) }
  .notes { flex: none; align-self: center; width: min(24rem, 100vw - 2rem); padding-inline: 1rem; overflow-y: visible }
  .choices { grid-template-columns: 1fr 1fr }
  .choices button { height: auto; padding-inline: 0.4rem; white-space: normal }
  .notes h2 { font-size: 1.4rem }
  .notes p:last-of-type { margin-bottom: 0.25rem }
}

dialog.gallery { width: min(62rem, 100vw - 1.5rem); max-width: none }
.notes header, .gallery header, .roll header { display: flex; align-items: center; justify-content: space-between; gap: 1rem }
.gallery h2, .roll h2 { font-size: 1.9rem }
.bare { padding: 3rem 1rem; color: var(--haze); text-align: center }
.wall { display: grid; grid-template-columns: repeat(auto-fill, minmax(min(13rem, 40%), 1fr)); gap: 1rem; outline: 0 }
.wall button { position: relative; padding: 0 }
.wall button:hover { filter: brightness(1.2) }
.wall canvas { display: block; width: 100%; height: auto }

dialog.roll { width: min(24rem, 100vw - 1rem); max-width: none; padding: 1.25rem }
.offer { display: flex; align-items: center; justify-content: space-between; gap: 1rem }
.offer button { font: 1rem var(--font-sans) }
.finished { max-height: max(8rem, 100dvh - 16rem); margin-inline: 0; padding-inline: 0 }
.finished :is(th, td) { padding-inline: 0.4rem; background: var(--night) }
.finished :is(th, td):first-child { text-align: start }
.finished th:first-child button { flex-direction: row }

/* The notices are one pile, whose place notice_board.stet names. In each, --tallest keeps it off the controls. */
.toasts {
  display: flex;
  flex-direction: column;
  gap: 0.4rem;
  width: 21rem;
  overflow-y: auto;

  /* The widget sets a max-height in its style attribute, which only !important overrides. */
  max-height: var(--tallest) !important;

  &.over_panel { --tallest: calc(50dvh - 1rem) }
  &.above_dock { --toasts-inset: 3.75rem auto auto 0.75rem; --tallest: calc(var(--room) - 4.25rem) }
  &.below_dock { --toasts-inset: auto auto 0.75rem 0.75rem; --tallest: calc(var(--room) - 1.25rem) }
  &.beside_dock { --toasts-inset: 0.5rem auto auto 0.5rem; --tallest: calc(100dvh - 1rem); width: min(21rem, 50vw - 1.5rem) }

  /* Over the foot of the panel, it's below a portrait's Close. Anywhere else, it keeps to the left of that. */
  &:not(.over_panel) { max-width: calc(100vw - 1.5rem) }
  :root:has(.viewer) &:not(.over_panel) { max-width: min(50vw + 5rem, 100vw - 8rem) }
}

/* In a pile that outgrows its room, the wordiest notices scroll. */
.toast { flex-wrap: wrap; justify-content: end; min-height: 1.5rem; margin: 0; overflow-y: auto }
.toast span { flex: 1 1 7rem; overflow-wrap: anywhere }

/* Stet's own notices are shown in the pile instead. */
:root:has(.toasts) #notices { display: none }
