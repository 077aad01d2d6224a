@import "stet/look";

@palette { color: #27406b; gray: cool }

/* Each side keeps one color on every screen, and so does the award. */
:root {
  --font-heading: Charter, "Bitstream Charter", "Sitka Text", Cambria, Georgia, serif;
  --customer: light-dark(#1f66c1, #7db2f5);
  --provider: light-dark(#8544b5, #c9a0ec);
  --award: light-dark(#14754f, #5ecb9c);
  --disputed: light-dark(#a65a00, #f0b35a);
}

.field { display: grid; gap: .25rem; align-content: start }
.field input { width: 100% }
.field > label[for] { margin-block-end: 1px }
.field-row { display: grid; grid-template-columns: repeat(auto-fit, minmax(min(13.5rem, 100%), 1fr)); gap: 1rem }
.long-form { width: 100%; max-width: 50rem; margin-inline: auto }
.short-form { max-width: 28rem }
.form-dialog { width: 34rem }
.form-dialog > h2 { margin-block-end: 1rem }

.welcome { display: grid; grid-template-columns: repeat(auto-fit, minmax(min(20rem, 100%), 1fr)); gap: 3rem; align-items: center; align-content: center; max-width: 60rem; min-height: 90dvh; margin-inline: auto; padding: 1.5rem }
.welcome h1 { font-size: 2.4rem; line-height: 1.15 }
.welcome ol { display: grid; gap: .5rem; padding-inline-start: 1.25rem; color: var(--muted-foreground); font-size: 1.05rem }
.wordmark { display: flex; gap: .5rem; align-items: center; color: var(--primary-text); font-size: 1.1rem; font-weight: 600 }
.sign-in { width: 100%; max-width: 24rem; margin-inline: auto }
.signed-out { visibility: hidden }
.sign-in-again { width: 26rem; border: 0; background: none; box-shadow: none }
.sign-in-again[open] { display: grid; gap: 1rem }
.sign-in-again > .row { order: -1 }
.sign-in-again::backdrop { background: var(--background) }
fieldset[name=code] { display: contents }

.provider-cards { display: grid; grid-template-columns: repeat(auto-fill, minmax(min(21rem, 100%), 1fr)); gap: 1rem; align-items: start }
.stats { padding-block-end: 1rem }
.case-cell a { font-weight: 600 }
.case-cell { display: grid; gap: .15rem; justify-items: start; padding-block: .25rem }

.of-customer { --tone: var(--customer) }
.of-provider { --tone: var(--provider) }
.of-award { --tone: var(--award) }

main { overflow-wrap: break-word }
.typed { white-space: pre-line; overflow-wrap: anywhere }

.facts { display: flex; flex-wrap: wrap; gap: .5rem 2rem; padding-block-end: .5rem }
.facts dt { color: var(--muted-foreground); font-size: .8rem }
.facts dd { margin: 0; font-weight: 500 }

.amounts { display: grid; grid-template-columns: repeat(auto-fit, minmax(min(15rem, 100%), 1fr)); gap: 1rem }
.amount-card { display: grid; gap: .5rem; align-content: start; border-block-start: 3px solid var(--tone) }
.amount-card h2 { color: var(--tone); font: 600 .85rem var(--font-sans) }
.amount-card > * { margin: 0 }
.amount { font: 600 1.75rem/1.2 var(--font-heading); font-variant-numeric: lining-nums }
.working { display: flex; flex-wrap: wrap; justify-content: space-between; gap: .25rem .75rem; font-size: .85rem }
.working dt { color: var(--muted-foreground); font-size: .75rem }

.statements { display: grid; grid-template-columns: repeat(auto-fit, minmax(min(24rem, 100%), 1fr)); gap: 1rem; align-items: start }
.statement h2 { color: var(--tone) }
.statement li { align-items: start; flex-wrap: nowrap }
.statement li > div { min-width: 0 }
.statement li small { white-space: normal }
.statement .uploads:empty { display: none }
.statement li > svg { flex: none; margin-block-start: .2rem; color: var(--tone) }
.exhibit { display: flex; gap: .5rem; align-items: center }
.exhibit > svg { flex: none; color: var(--tone) }
.statement .drop-zone { padding: .6rem; border: 1px dashed var(--input); border-radius: var(--radius) }

.numeral { display: grid; flex: none; place-items: center; width: 1.5rem; height: 1.5rem; min-height: 0; padding: 0; border-radius: 50%; background: var(--disputed); color: var(--card); font-size: .78rem; font-weight: 700; print-color-adjust: exact }

.banner { --tone: var(--muted-foreground); display: flex; flex-wrap: wrap; gap: .75rem; align-items: center; padding: .9rem 1.1rem; border: 1px solid color-mix(in srgb, var(--tone) 30%, transparent); border-radius: var(--radius); background: color-mix(in srgb, var(--tone) 7%, var(--card)) }
.banner > div { --gap: .5rem; flex: 1 1 20rem; min-width: 0 }
.banner p { max-width: 52rem }
.banner.yours { --tone: var(--disputed) }
.banner.awarded { --tone: var(--award) }
.banner.decision { align-items: start }
.lockout > div { --gap: .5rem; min-width: 0 }
#details { outline: 0 }

@media (width < 40rem) {
  .facts { display: grid; grid-template-columns: 1fr 1fr; column-gap: 1rem }
}

@media print {
  :root { color-scheme: light }
  button:not(.numeral), [role=tablist], .screen-only { display: none }
}

@media screen {
  .paper-only { display: none }
}
