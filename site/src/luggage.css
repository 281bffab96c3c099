.luggage {
  --trim: color-mix(in srgb, var(--cloth), #3a2414 35%);
  position: relative;
  display: flex;
  align-items: center;
  justify-content: center;
  gap: 0.3em;
  height: var(--bag-height, 2rem);
  border: 2px solid #3a2a20;
  border-radius: 0.45em;
  background-color: var(--cloth);
  box-shadow: inset 0 -0.25em 0 #0002, inset 0 0.15em 0 #fff6;
  color: #2b1d14;
  font-size: var(--bag-text, 0.8rem);
  font-weight: 600;
  line-height: 1;
}

.luggage :global(svg) { flex: none; width: 1.2em; height: 1.2em }
.contents { text-transform: capitalize }

/* A suitcase, a duffel, a trunk and a box with a lid. */
.shape-0 { background-image: linear-gradient(90deg, #0000 5%, var(--trim) 0 9%, #0000 0 91%, var(--trim) 0 95%, #0000 0) }
.shape-1 { border-radius: 1.2em; background-image: linear-gradient(90deg, var(--trim) 7%, #0000 0 93%, var(--trim) 0) }
.shape-2 { border-radius: 0.15em; background-image: linear-gradient(45deg, var(--trim) 7%, #0000 0 93%, var(--trim) 0), linear-gradient(-45deg, var(--trim) 7%, #0000 0 93%, var(--trim) 0) }
.shape-3 { border-radius: 0.8em 0.8em 0.2em 0.2em; background-image: linear-gradient(#fffa 18%, #0000 0) }

.cloth-0 { --cloth: #f5c9b0 }
.cloth-1 { --cloth: #f3e0a8 }
.cloth-2 { --cloth: #cbdcb0 }
.cloth-3 { --cloth: #bcdcd8 }
.cloth-4 { --cloth: #d5d3e8 }
.cloth-5 { --cloth: #f6ecdc }
.cloth-6 { --cloth: #dcc09c }

/* A bag takes its owner's color once the reader knows who that is. */
.owned { --cloth: var(--seat); color: white }

.tag {
  position: absolute;
  top: -0.5em;
  right: -0.4em;
  max-width: 75%;
  overflow: hidden;
  padding: 0.08em 0.4em;
  border: 1px solid #3a2a20;
  border-radius: 1em 0.25em 0.25em 1em;
  background: #fffaf0;
  color: #2b1d14;
  font-size: max(0.72em, 0.5rem);
  text-overflow: ellipsis;
  white-space: nowrap;
}
