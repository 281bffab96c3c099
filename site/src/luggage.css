.luggage {
  --trim: color-mix(in srgb, var(--cloth), #3a2414 35%);
  position: relative;
  display: flex;
  align-items: center;
  justify-content: center;
  gap: 0.3em;
  height: var(--bag-height, 2rem);
  border: 2px solid #3a2a20;
  border-radius: 0.45em;
  background-color: var(--cloth);
  box-shadow: inset 0 -0.25em 0 #0002, inset 0 0.15em 0 #fff6;
  color: #2b1d14;
  font-size: var(--bag-text, 0.8rem);
  font-weight: 600;
  line-height: 1;
}

.luggage :global(svg) { flex: none; width: 1.2em; height: 1.2em }
.contents { text-transform: capitalize }

/* A suitcase, a duffel, a trunk and a box with a lid. */
.shape-0 { background-image: linear-gradient(90deg, #0000 5%, var(--trim) 0 9%, #0000 0 91%, var(--trim) 0 95%, #0000 0) }
.shape-1 { border-radius: 1.2em; background-image: linear-gradient(90deg, var(--trim) 7%, #0000 0 93%, var(--trim) 0) }
.shape-2 { border-radius: 0.15em; background-image: linear-gradient(45deg, var(--trim) 7%, #0000 0 93%, var(--trim) 0), linear-gradient(-45deg, var(--trim) 7%, #0000 0 93%, var(--trim) 0) }
.shape-3 { border-radius: 0.8em 0.8em 0.2em 0.2em; background-image: linear-gradient(#fffa 18%, #0000 0) }

.cloth-0 { --cloth: #f4a988 }
.cloth-1 { --cloth: #f6d06b }
.cloth-2 { --cloth: #a9d18e }
.cloth-3 { --cloth: #8fd0cf }
.cloth-4 { --cloth: #b5bdf2 }
.cloth-5 { --cloth: #f2b1cb }
.cloth-6 { --cloth: #d9b88f }

.tag {
  position: absolute;
  top: -0.45em;
  right: -0.7em;
  max-width: 4.6em;
  overflow: hidden;
  padding: 0.15em 0.45em;
  border: 1.5px solid white;
  border-radius: 1em 0.25em 0.25em 1em;
  background: var(--seat, #57534e);
  box-shadow: 0 1px 2px #0006;
  color: white;
  font-size: 0.8em;
  text-overflow: ellipsis;
  white-space: nowrap;
  rotate: 8deg;
}
