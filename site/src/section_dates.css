.section-dates { margin-block-start: -.4rem; margin-inline-start: var(--names) }
.section-date, .leader { position: relative; grid-area: 1 / 1; place-self: start }
.section-date { z-index: 1; padding-inline: .15rem; background: var(--card); font-size: .75rem; font-weight: 600; line-height: 1rem; white-space: nowrap; translate: -50%; print-color-adjust: exact }
.leader { border-left: 1px solid var(--muted-foreground) }
