.timelines { --names: 5.5rem; outline: 0; isolation: isolate }
.chart { position: relative; display: grid; gap: .6rem; padding-block: 2.75rem .5rem }
.lane { position: relative; display: grid; grid-template-columns: var(--names) 1fr; align-items: center }
.lane-name { color: var(--tone, var(--disputed)); font-size: .85rem; font-weight: 600 }
.track { position: relative; min-height: 2rem; border-radius: 3px; background: color-mix(in srgb, var(--foreground) 4%, transparent) }

.axis { position: absolute; inset: 0 0 0 var(--names) }
.tick { position: absolute; inset-block: 2.25rem 0; border-left: 1px solid var(--border) }
.tick span { position: absolute; top: -2.25rem; translate: -50%; color: var(--muted-foreground); font-size: .72rem; line-height: 1.35; text-align: center; white-space: nowrap }
.tick b { display: block; font-weight: 600 }

.bar { position: absolute; inset-block: 0; min-width: 3px }
.bar, .swatch { print-color-adjust: exact }
.paid { background: var(--tone) }
.grace { background: color-mix(in srgb, var(--tone) 30%, var(--card)) }
.paused { background: repeating-linear-gradient(135deg, var(--tone) 0 1.5px, var(--card) 1.5px 6px); box-shadow: inset 0 0 0 1px var(--tone) }
.disputed { background: color-mix(in srgb, var(--disputed) 18%, transparent); box-shadow: inset 0 0 0 1px var(--disputed) }
.marker { position: relative; z-index: 1; grid-area: 1 / 1; display: flex; gap: .35rem; align-items: center; place-self: center start; margin-block: .25rem; translate: -50% }
.marker .numeral { height: auto; min-height: 1.5rem; padding: .2rem .15rem; border-radius: .75rem; line-height: 1.1rem; text-align: center; white-space: normal }
.price { font-size: .8rem }

.of-disputes .track { margin-block: .4rem }
.to-customer { background: var(--customer) }
.to-provider { background: repeating-linear-gradient(90deg, var(--provider) 0 2px, var(--card) 2px 4px) }
.bar.to-customer { inset-block: -.4rem 100% }
.bar.to-provider { inset-block: 100% -.4rem }
.swatch.to-customer, .swatch.to-provider { height: .4rem }
.swatch.to-customer { margin-block-end: .4rem }
.swatch.to-provider { margin-block-start: .4rem }

.break { background: var(--card) }
.break::after { content: ""; position: absolute; top: 50%; left: 50%; width: min(.4rem, 60%); height: 1rem; border-inline: 1.5px solid var(--muted-foreground); transform: translate(-50%, -50%) skewX(-15deg) }
.swatch.break { position: relative }

.legend { --tone: var(--muted-foreground); display: flex; flex-wrap: wrap; gap: .25rem 1rem; padding: 0; color: var(--muted-foreground); font-size: .8rem; list-style: none }
.legend li { display: flex; gap: .35rem; align-items: center; margin: 0 }
.swatch { width: 1.1rem; height: .8rem }

@media (width < 40rem) {
  .timelines { --names: 0rem }
  .lane { grid-template-columns: 1fr }
  .tick:nth-child(even) span { display: none }
}
