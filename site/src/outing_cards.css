.outings {
  display: grid;
  grid-template-columns: repeat(auto-fill, minmax(min(19rem, 100%), 1fr));
  gap: 1.25rem;
  padding: 0;
  list-style: none;
}

.card { position: relative; display: flex; flex-direction: column; margin: 0; padding: 0; overflow: hidden }
.card:hover, .card:focus-within { border-color: var(--primary); box-shadow: 0 6px 20px #0002 }
.picture { height: 8rem }
.off .picture { filter: grayscale(0.9); opacity: 0.6 }

.body { display: flex; flex: 1; flex-direction: column; gap: 0.15rem; padding: 1rem }
.body > *, .price { margin: 0 }
h3 { font: 700 1.25rem/1.25 var(--font-heading); overflow-wrap: anywhere }

/* The title's link covers the whole card. */
h3 a { color: inherit; text-decoration: none }
h3 a::after { content: ""; position: absolute; inset: 0 }

.body > .places { display: flex; flex-wrap: wrap; align-items: center; gap: 0.25rem 0.6rem; margin-top: auto; padding-top: 0.75rem }
.windows { display: flex; flex-wrap: wrap; gap: 3px }
.windows i { width: 1.05rem; height: 0.8rem; border: 1.5px solid var(--input); border-radius: 3px }
.windows .taken { border-color: var(--going); background: var(--going) }

footer { display: flex; flex-wrap: wrap; align-items: center; justify-content: space-between; gap: 0.5rem; padding-top: 0.5rem }
.price strong { font-size: 1.15rem }
.refund { font-weight: 600 }
