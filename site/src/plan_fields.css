.terms { display: grid; grid-template-columns: 1fr 1fr; gap: 1rem }
.terms > :global(*) { min-width: 0 }

.subjects { display: grid; grid-template-columns: repeat(auto-fit, minmax(5.5rem, 1fr)); gap: 0.6rem; width: 100% }
.subjects label { display: grid; grid-template-columns: 100%; gap: 0.3rem; font-size: 0.875rem; text-align: center; cursor: pointer }
.thumbnail { height: 3.75rem; border-radius: var(--radius); outline-offset: 2px }
label:has(:checked) { font-weight: 700 }
label:has(:checked) .thumbnail { outline: 2px solid var(--primary) }
label:has(:focus-visible) .thumbnail { outline: 4px solid var(--primary) }
