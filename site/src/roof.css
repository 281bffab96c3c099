.roof {
  --rail: 1.5rem;
  --bag-height: calc(100% + 1px);
  --bag-text: clamp(0.62rem, 2.5cqw, 0.85rem);
  position: relative;
  z-index: 1;
  width: 90%;
  height: clamp(18rem, 54cqw, 20.5rem);
  margin-left: 2%;
}

.pile-0 { left: 0 }
.pile-1 { left: 25% }
.pile-2 { left: 50% }
.pile-3 { left: 75% }

.bags { position: absolute; inset: 0.75rem 0 var(--rail); z-index: 1; pointer-events: none }
.bag { position: absolute; width: 25%; padding-inline: 1.2%; transition: left 0.5s ease-in-out, bottom 0.3s ease-out, height 0.3s }

.pile { position: absolute; inset-block: 0; width: 25% }

.letter {
  position: absolute;
  inset: auto -1px 0;
  z-index: 1;
  background: #3a2a20;
  color: #fff4dc;
  font-size: 0.8rem;
  font-weight: 700;
  line-height: var(--rail);
  text-align: center;
  white-space: nowrap;
  pointer-events: none;
}

.pile-0 .letter { border-radius: 0.4rem 0 0 0.8rem }
.pile-3 .letter { border-radius: 0 0.4rem 0.8rem 0 }
.strapped .letter { background: #ffc61a; color: #2b1d14 }

.pile button { position: absolute; inset: 0 2px; display: flex; align-items: start; justify-content: center; width: auto; height: auto; padding: 0.15rem 0; border-radius: 0.75rem; background: #ffffff30; cursor: pointer }
.pile button:hover { background: #ffffff70 }
.pile button:disabled { opacity: 0.3; cursor: default }
.pile button span { padding: 0.25em 0.5em; border-radius: 1em; background: #3a2a20; color: #fff4dc; font-size: var(--bag-text); font-weight: 700; line-height: 1.2; white-space: nowrap }

/* The strap goes over the top of its pile and down both sides, so that it hides no labels. */
.strap {
  position: absolute;
  bottom: 0;
  box-sizing: content-box;
  width: calc(25% - 12px);
  margin-left: -1px;
  border: 7px solid #ffc61a;
  border-bottom: 0;
  border-radius: 0.9rem 0.9rem 0 0;
  background: #ffc61a;
  box-shadow: 0 0 0 2px #3a2a20;
  transition: left 0.5s ease-in-out, height 0.3s ease-out;
}

/* This is its buckle. */
.strap::after { content: ""; position: absolute; z-index: 30; top: -13px; left: calc(50% - 15px); width: 30px; height: 16px; border: 2px solid #3a2a20; border-radius: 4px; background: #ffc61a; box-shadow: inset 0 0 0 3px #eceff1 }

.lifted { translate: 0 -0.9rem; rotate: -5deg; filter: drop-shadow(0 5px 3px #0006) }
.doomed { translate: -0.3rem -0.35rem; rotate: -7deg; filter: drop-shadow(0 0 2px #e11d2e) drop-shadow(0 0 5px #e11d2e) }
.falling { opacity: 0 }

@media (prefers-reduced-motion: no-preference) {
  /* The delay lets everyone see the bag and the strap move before the bump comes. */
  .falling { animation: fall 1.3s 0.8s backwards }
  .doomed { animation: teeter 0.5s infinite alternate ease-in-out }
}

@media (prefers-reduced-motion: reduce) {
  .bag, .strap { transition: none }
}

@keyframes teeter { to { rotate: -2deg } }

@keyframes fall {
  0% { z-index: 40; opacity: 1; animation-timing-function: ease-out }
  30% { translate: -12cqw -3.5rem; rotate: -50deg; animation-timing-function: ease-in }
  90% { opacity: 1 }
  100% { z-index: 40; translate: -105cqw 17rem; rotate: -400deg }
}
