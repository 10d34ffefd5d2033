.ivy { fill: #2f6048; }
.ivy path:nth-child(3n) { fill: #3b7355; }
.ivy .vine { fill: none; stroke: #28523e; stroke-width: 2.5; }

.confetti { position: absolute; inset: 0; overflow: hidden; pointer-events: none; }

.confetti span {
  position: absolute;
  top: -2rem;
  width: 1.1rem;
  height: 0.85rem;
  border-radius: 80% 10% 70% 30%;
  background: var(--dye);
  animation: drift ease-in;
}

@keyframes drift {
  50% { translate: 2rem 0; }
  85% { opacity: 1; }
  to { top: 100%; translate: -1rem 0; transform: rotate3d(1, 0.4, 1, 620deg); opacity: 0; }
}
