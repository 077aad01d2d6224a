.stretch { display: grid; gap: .25rem }
.outlook { display: block; max-width: none }
.other-reason { display: grid; gap: .4rem; justify-items: start; padding: .75rem; border: 1px solid var(--border); border-radius: var(--radius) }
.other-reason p { margin: 0 }
