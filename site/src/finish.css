.finish {
  position: absolute;
  z-index: 2;
  top: 2.3rem;
  display: flex;
  align-items: center;
  gap: 1.2rem;
  animation: appear 0.4s ease-out;
}

.rating { font-size: 2rem; line-height: 1; }
button { min-height: 2.4rem; border: 0; background: var(--gold); color: var(--ink); font-weight: 700; }

@keyframes appear {
  from { opacity: 0; scale: 0.8; }
}

/* The labels above it can be large in the narrow layout, whose counter is deeper. */
@media (width < 560px), (width < 860px) and (height >= 560px) {
  .finish { top: 3.4rem; }
}
