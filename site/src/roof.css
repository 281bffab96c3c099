.roof {
  --rail: 1.5rem;
  --bag-height: calc(100% + 1px);
  --bag-text: clamp(0.62rem, 2.5cqw, 0.85rem);
  position: relative;
  z-index: 1;
  width: 90%;
  height: clamp(17rem, 52cqw, 20rem);
  margin-left: 2%;
}

.pile-0 { left: 0 }
.pile-1 { left: 25% }
.pile-2 { left: 50% }
.pile-3 { left: 75% }

.bags { position: absolute; inset: 0 0 var(--rail); z-index: 1; pointer-events: none }
.bag { position: absolute; width: 25%; padding-inline: 1.2%; transition: left 0.5s ease-in-out, bottom 0.3s ease-out, height 0.3s }

.pile { position: absolute; inset-block: 0; width: 25% }

.letter {
  position: absolute;
  inset: auto -1px 0;
  background: #3a2a20;
  color: #fff4dc;
  font-size: 0.8rem;
  font-weight: 700;
  line-height: var(--rail);
  text-align: center;
  white-space: nowrap;
  pointer-events: none;
}

.pile-0 .letter { border-radius: 0.4rem 0 0 0.8rem }
.pile-3 .letter { border-radius: 0 0.4rem 0.8rem 0 }
