@import "stet/look";

@palette { color: #b8482e }

/* It's afternoon in the market, or dusk if the device is dark. */
:root {
  --font-heading: "Iowan Old Style", "Palatino Linotype", Palatino, Georgia, serif;
  --radius: 10px;
  --sky-high: light-dark(#b9dcdc, #1b2140);
  --sky-low: light-dark(#fdeccb, #6d4a66);
  --ground: light-dark(#e3bf8f, #4a3a48);
  --ink: light-dark(#3d2a22, #f7e9d7);
  --paper: light-dark(#fffaf0, #2a2334);
  --red: #c4472f;
}

main {
  position: fixed;
  inset: 0;
  overflow: hidden;
  color: var(--ink);
  background: linear-gradient(var(--sky-high), var(--sky-low) 68%);
}

main > header {
  position: absolute;
  top: 1.5rem;
  left: 1.75rem;
  max-width: 21rem;
  pointer-events: none;
}

h1 { margin: 0; font-size: 2.1rem; line-height: 1.1; color: inherit }
main > header p { margin: 0.4rem 0 0.7rem; max-width: 19rem; font-size: 0.9rem; line-height: 1.4 }

.switches { display: flex; gap: 0.4rem }
.switches button { pointer-events: auto; color: inherit; font-weight: 700; background: color-mix(in srgb, var(--paper) 78%, transparent) }
.switches [aria-pressed="true"] { color: #fff; background: #1f7a74 }

/* The yard */

.stage { display: block; width: 100%; height: 100%; touch-action: none; user-select: none }
svg { stroke-linecap: round; stroke-linejoin: round }
.basket { cursor: pointer }
.carrying, .carrying .basket { cursor: grabbing }
.ground { fill: var(--ground) }

/* Baskets */

.bread { --band: var(--red) }
.melons { --band: #2f6f45 }
.feathers { --band: #4b86b8 }
.inside { fill: #6b4423 }
.stakes { stroke: #c8914a; stroke-width: 1.7 }
.wicker { fill: #d9a558; stroke: #7d4f24; stroke-width: 0.8 }
.weave { stroke: #ab7433; stroke-width: 1.7; stroke-dasharray: 3.5 5 }
.band { stroke: var(--band); stroke-width: 3.2 }
.rim { fill: #e8bd74; stroke: #7d4f24; stroke-width: 0.8 }
.binding { stroke: #ab7433; stroke-width: 2.8; stroke-dasharray: 0.9 3.7; stroke-linecap: butt }
.loaf { fill: #d9822f; stroke: #96501b; stroke-width: 0.7 }
.score { stroke: #fbe3b0; stroke-width: 1.5 }
.melon { fill: #7dbb55; stroke: #2f6f45; stroke-width: 0.8 }
.stripe { fill: none; stroke: #2f7a45; stroke-width: 2.2 }
.feather, .scrap.feathers { fill: #fff; stroke: #9fb4c8; stroke-width: 0.6 }
.scrap.bread { fill: #b96a24 }
.scrap.melons { fill: #d8483e }
.quill { fill: none; stroke: #9fb4c8; stroke-width: 0.7 }

/* The porter */

.porter { --skin: #d29468 }
.frozen .porter { --skin: #a9cfe0 }
.skin { fill: var(--skin) }
.skin-line { fill: none; stroke: var(--skin); stroke-width: 7.5 }
.trouser { fill: none; stroke: light-dark(#2f4670, #5a7cbb); stroke-width: 16 }
.shoe { fill: light-dark(#54301f, #b5763f) }
.shirt { fill: #fffaf0 }
.sleeve { stroke: #fffaf0; stroke-width: 12 }
.vest { fill: #1f7a74 }
.sash, .pad { fill: var(--red) }
.twist { stroke: #f8dcb4; stroke-width: 1.6 }
.hair { fill: #35231c }
.brow { stroke: #35231c; stroke-width: 1.6 }
.eye { fill: #fff }
.cheek, .nose { fill: color-mix(in srgb, var(--skin) 60%, #b43f2a) }
.mouth { fill: #6e2019 }
.lips { fill: none; stroke: #6e2019; stroke-width: 1.1 }
.shadow { fill: #3a1d0c; opacity: 0.18 }

/* The finger and the hoist */

.glove { fill: #fffdf8; stroke: #54301f; stroke-width: 1 }
.preview { opacity: 0.55 }
.aim { fill: none; stroke: var(--ink); stroke-width: 1.6 }
.cuff { fill: var(--red); stroke: #54301f; stroke-width: 1 }
.rope { fill: none; stroke: light-dark(#7d5a36, #cfae80); stroke-width: 1.6 }

/* The controls */

.dock {
  position: absolute;
  inset: auto 0 1.1rem;
  width: fit-content;
  margin: auto;
  display: flex;
  justify-content: center;
  gap: 0.5rem 1.5rem;
  padding: 0.55rem 1rem 0.55rem 0.55rem;
  border-radius: 18px;
  background: var(--paper);
  box-shadow: 0 6px 24px #3a1d0c38;
}

.dock > div { display: flex; align-items: center; gap: 0.4rem }
.dock > div > button:not(.primary), .dock .segmented { background-color: light-dark(#b9854524, #ffffff14) }
.dock > div > button:not(.primary):enabled:hover, .errand .again:enabled:hover { background-color: light-dark(#b9854545, #ffffff2a) }
.load { position: relative; display: grid; justify-items: center; gap: 0; height: auto; padding: 0.3rem 0.6rem; font-size: 0.85rem; touch-action: none }
.load svg { width: 58px; height: 34px }
.load small { font-weight: 400 }
.coins, .load .price { padding: 0 0.5em; border-radius: 1em; font-weight: 700; white-space: nowrap; color: #4a3010; background: #f7cf5c }
.load .price { position: absolute; top: -0.65em; left: 50%; translate: -50%; font-size: 0.65rem; line-height: 1.3 }

/* The errand */

.errand {
  position: absolute;
  top: 10.5rem;
  left: 1.75rem;
  width: 17rem;
  display: grid;
  gap: 0.4rem;
  padding: 0.45rem;
  border-radius: 14px;
  font-size: 0.8rem;
  font-variant-numeric: tabular-nums;
  background: color-mix(in srgb, var(--paper) 78%, transparent);
}

.setting-off { display: flex; gap: 0.3rem }
.errand .segmented, .errand .segmented button { flex: 1 1 0; min-width: 0 }
.errand .segmented, .errand .again { background-color: light-dark(#b9854524, #ffffff14) }
.errand button { height: auto; font-size: inherit }
.errand .primary { flex-direction: column; gap: 0.1rem; padding: 0 0.5rem; line-height: 1.15 }
.errand .segmented button { display: grid; gap: 0; padding: 0.15rem 0; line-height: 1.2 }
.errand .again { width: min-content; padding: 0 0.45rem; line-height: 1.15; white-space: normal }
.errand .best { font-size: 0.85em; font-weight: 400 }
.errand .segmented [aria-pressed="true"] { opacity: 1 }
.news, .news [role="status"] { display: flex; flex-wrap: wrap; justify-content: center; gap: 0.15rem 0.5rem; font-weight: 600 }
.new-best { padding: 0 0.5em; border-radius: 1em; color: #fff; background: #1f7a74 }
.confetti { position: fixed; inset: 0; pointer-events: none }
.confetti span { position: absolute; top: -2rem; width: 0.55rem; height: 0.9rem; border-radius: 2px; background: #f7cf5c }
.confetti span:nth-child(3n) { background: var(--red) }
.confetti span:nth-child(3n + 1) { background: #27918a }
@keyframes flutter { to { translate: 2rem 105vh; rotate: 600deg; opacity: 0 } }

@media (prefers-reduced-motion: no-preference) {
  .confetti span { animation: flutter 2.4s ease-in }
}

.markers { position: absolute; display: grid; gap: 0.3rem; pointer-events: none }
.markers.left { left: 0.25rem; justify-items: start }
.markers.right { right: 0.25rem; justify-items: end }

.marker {
  display: flex;
  align-items: center;
  gap: 0.3rem;
  margin: 0;
  padding: 0.3rem 1.1rem 0.3rem 0.55rem;
  border-radius: 8px;
  font-size: 0.85rem;
  font-weight: 700;
  font-variant-numeric: tabular-nums;
  color: #fff;
  background: #7d4f24;
  clip-path: polygon(0 0, calc(100% - 0.8rem) 0, 100% 50%, calc(100% - 0.8rem) 100%, 0 100%);
}

.left .marker { padding-inline: 1.1rem 0.55rem; clip-path: polygon(100% 0, 0.8rem 0, 0 50%, 0.8rem 100%, 100% 100%) }
.marker.to-cart { background: #24506b }
.leaves { pointer-events: none }
.leaf { fill: #d9822f; stroke: #7d4f24; stroke-width: 0.8 }
.leaf:nth-child(3n) { fill: #7dbb55 }
.leaf:nth-child(3n + 1) { fill: var(--red) }
.streak { stroke: #fff; stroke-width: 1.5; opacity: 0.7 }
.boards { fill: #3f7fa6; stroke: #24506b; stroke-width: 1.2 }
.seam { stroke: #24506b; stroke-width: 0.8 }
.pole { stroke: #7d4f24; stroke-width: 3 }
.pennant { fill: #f7cf5c }
.wheel { fill: none; stroke: light-dark(#6b4423, #c8914a); stroke-width: 2.2 }
.wheel circle { stroke-width: 5 }

/* The readouts */

.weakest { color: var(--ink); pointer-events: none }
.weakest.tipping { color: light-dark(#c22b12, #ff8b6e) }
.level { stroke: currentColor; stroke-width: 0.9; stroke-dasharray: 3 2.5; opacity: 0.6 }
.tipping .level { stroke-width: 1.4; opacity: 1 }
.plumb { stroke: #fff; stroke-width: 1; opacity: 0.75 }
.center, .landing { fill: #fff; stroke: #3d2a22; stroke-width: 0.9 }
.tipping .landing { fill: currentColor }
.weakest text { fill: currentColor; font-size: 12.5px; font-variant-numeric: tabular-nums }
.verdict { font-weight: 700 }

.panel {
  position: absolute;
  top: 1.5rem;
  right: 1.5rem;
  width: 17rem;
  padding: 0.8rem 1rem;
  border-radius: 14px;
  font-size: 0.8rem;
  font-variant-numeric: tabular-nums;
  background: color-mix(in srgb, var(--paper) 78%, transparent);
  pointer-events: none;
}

.panel :is(dl, dt, dd) { margin: 0; color: inherit; font-size: inherit; font-weight: 400 }
.tally { display: flex; justify-content: space-between; gap: 0.6rem }
.tally > div { display: flex; flex-direction: column-reverse; align-items: center }
.tally > .zero { opacity: 0.6 }
.panel .tally dd { font: 700 1.6rem / 1.1 var(--font-heading) }
.panel .gauges { display: grid; gap: 0.25rem; margin-top: 0.6rem; padding-top: 0.6rem; border-top: 1px solid #8883 }
.gauges > div { grid-column: 1 / -1; display: grid; grid-template-columns: 4.6rem 1fr 3.4rem; align-items: center }
.bar { height: 6px; border-radius: 3px; background: #8883; overflow: hidden }
.bar span { display: block; height: 100%; background: #27918a }
.reading { text-align: right }

/* The market. Its colors are mixed with the haze, so that the tower stands out. */

.layer { --haze: light-dark(#fbe9cb, #3b3152); --clarity: 45% }
.sun { fill: light-dark(#fffbe9, #f6e7c466) }
.halo { fill: light-dark(#fffbe966, #f6e7c41c) }
.cloud { fill: light-dark(#ffffff99, #ffffff14) }
.hill { fill: light-dark(#cbd6b8, #3d365a) }
.hill.far { fill: light-dark(#d3dfcb, #473d62) }
.house { fill: color-mix(in srgb, var(--tint) var(--clarity), var(--haze)) }
.tint-0 { --tint: #f3cf9b }
.tint-1 { --tint: #f09f88 }
.tint-2 { --tint: #f2bd55 }
.tint-3 { --tint: #9cc4c4 }
.tint-4 { --tint: #dfaeb2 }
.roof { fill: color-mix(in srgb, #c9643f var(--clarity), var(--haze)) }
.window { fill: light-dark(#7d5a4630, #17132855) }
.window.lit { fill: light-dark(#7d5a4630, #ffcf7a99) }
.wall { fill: light-dark(#d8b38a, #3d3040) }
.coping { stroke: light-dark(#efd6ae, #584556); stroke-width: 5 }
.cobbles { stroke: light-dark(#d6af7d, #554353); stroke-dasharray: 16 14 9 71 20 43 7 15 13 96 }
.stall { --cloth: #d2573c; --clarity: 72% }
.greengrocer { --cloth: #3f8f78 }
.post, .planks { stroke: color-mix(in srgb, #7d4f2c var(--clarity), var(--haze)) }
.backcloth { fill: light-dark(#a98b78, #2c2438) }
.post { stroke-width: 4 }
.counter { fill: color-mix(in srgb, #a9703e var(--clarity), var(--haze)) }
.wares { fill: color-mix(in srgb, #5c9f4c var(--clarity), var(--haze)); stroke: #2f6f4555 }
.long-loaf { stroke: color-mix(in srgb, #d17a2a var(--clarity), var(--haze)); stroke-width: 9.5 }
.awning { fill: color-mix(in srgb, var(--cloth) var(--clarity), var(--haze)) }
.awning.pale { --cloth: #fffdf6 }

@media (prefers-color-scheme: dark) {
  .layer { --clarity: 20% }
  .stall { --clarity: 48% }
}
.saves { margin: 0.6rem 0 0; padding-top: 0.5rem; border-top: 1px solid #8883; text-align: center; font-weight: 600 }

.speech { position: absolute; display: flex; pointer-events: none }
.speech.left { justify-content: end }

.speech p {
  margin: 0 0 0 0.25rem;
  padding: 0.4rem 0.8rem;
  border-radius: 16px 16px 2px 16px;
  font: italic 600 1.05rem / 1.2 var(--font-heading);
  color: #3d2a22;
  background: #fffdf8;
  box-shadow: 0 2px 8px #3a1d0c30;
}

.speech.right p { margin: 0 0.25rem 0 0; border-radius: 16px 16px 16px 2px }

/* The help */

.help { width: min(38rem, 100vw - 2rem); max-width: none; background: var(--paper) }
.help h2 { outline: none }
.help p { margin-block: 0.6rem; color: inherit }
.help footer { position: sticky; bottom: 0; background: var(--paper); box-shadow: 0 1rem 0 1.4rem var(--paper) }

@media (width >= 640px) {
  .help .shortcuts { display: block; columns: 2; column-gap: 2rem }
}

/* A phone has no use for the keys, and their list would push Close out of view. */
@media (width < 640px) and (pointer: coarse) {
  .help .shortcuts { display: none }
}

/* Small screens. camera.stet leaves room for the controls at these same sizes. */

@media (width < 940px), (height < 520px) {
  main > header { top: 0.5rem; left: 0.75rem }
  main > header p, .panel .gauges { display: none }
  h1 { font-size: clamp(1rem, 5vw, 1.4rem) }
  .switches { gap: 0.25rem }
  .speech p { padding-inline: 0.6rem; font-size: 0.9rem }
  .console { position: absolute; inset: auto 0 0.5rem; width: fit-content; max-width: calc(100% - 0.5rem); margin: auto; display: grid; gap: 0.3rem }
  .console > :is(.dock, .errand) { position: relative; inset: auto; width: auto; margin: 0; background: var(--paper) }
  .dock { gap: 0.4rem 0.75rem; padding: 0.45rem }
  .dock button { font-size: 0.8rem }
  .tidying svg { display: none }
}

/* Upright. */
@media (width < 940px) and (height >= 520px), (width < 568px) and (height >= 450px) {
  main > header { right: 0.5rem; max-width: none; display: flex; align-items: center; justify-content: space-between }
  .panel { inset: 3.4rem 0.75rem auto; width: auto; padding: 0; font-size: 0.75rem; background: none }
  .tally { justify-content: start; gap: 0.9rem }
  .tally > div { flex-direction: row-reverse; align-items: baseline; gap: 0.25rem }
  .panel .tally dd { font-size: 1rem }
  .saves { margin: 0; padding: 0; border: 0; text-align: left }
  .console { width: min(100% - 1rem, 26rem) }
  .dock { flex-wrap: wrap; gap: 0.4rem }
  .loads, .load, .dock .segmented, .dock .segmented button { flex: 1 1 0; min-width: 0 }
  .load { align-self: stretch; padding-inline: 0; justify-content: center }
  .load small { display: block }
  .dock > .tidying { flex-direction: column; align-items: stretch }
  .prodding { order: 1; width: 100% }
  .errand { padding: 0.25rem 0.45rem }
  .news { position: absolute; inset: auto 0 100%; padding-bottom: 0.15rem; font-size: 0.75rem; pointer-events: none }
}

/* On its side. */
@media (height < 450px), (width >= 568px) and (height < 520px) {
  .switches { margin-top: 0.4rem }
  .panel { top: 0.5rem; right: 0.5rem; width: 13.5rem; padding: 0.4rem 0.6rem; font-size: 0.7rem }
  .errand { grid-template-columns: 17rem 1fr; align-items: center; padding: 0.15rem 0.45rem; font-size: 0.75rem }
}

/* Either way up, a short window has no room for the loads' names. */
@media (height < 520px) {
  .load span { display: none }
  .load { padding-inline: 0.2rem }
  .load svg { width: 40px; height: 26px }
  .dock > .tidying { flex-direction: row }
}

@media (width < 640px) and (height < 520px) {
  .dock { gap: 0.4rem }
  .dock :is(.tidying, .segmented) button { padding-inline: 0.45rem }
}
