.stake { max-width: none }
.times { margin: 0 }
.stake strong { color: var(--foreground) }
.disputes { display: grid; gap: .75rem; padding: 0; list-style: none }
.dispute { display: grid; grid-template-columns: auto minmax(0, 1fr) auto; gap: .6rem .75rem; margin: 0; break-inside: avoid }
.dispute h3 { font: 600 1rem/1.5rem var(--font-sans) }
.rest { --gap: .6rem; grid-column: 2 / -1 }
.worth { display: grid; align-content: start; text-align: end; line-height: 1.2 }
.worth strong { font: 600 1.4rem var(--font-heading) }
.remark { padding-inline-start: .75rem; border-inline-start: 2px solid var(--tone) }
.remark b { color: var(--tone); font-weight: 600 }
.lapse { color: var(--disputed) }
.verdict.of-customer, .verdict.of-provider { background: color-mix(in srgb, var(--tone) 12%, var(--card)); color: var(--tone) }
.stretches > *, .stretches li { margin-block: 0 }
textarea { flex: 1 1 16rem; width: auto; min-height: 0 }

@media (width < 40rem) {
  .rest { grid-column: 1 / -1 }
}
