.finish {
  position: absolute;
  z-index: 2;
  top: 2.3rem;
  display: flex;
  align-items: center;
  gap: 1.2rem;
  animation: appear 0.4s ease-out;
}

.rating { font-size: 2rem; line-height: 1; }
button { min-height: 2.4rem; border: 0; background: var(--gold); color: var(--ink); font-weight: 700; }

@keyframes appear {
  from { opacity: 0; scale: 0.8; }
}
