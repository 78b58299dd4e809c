.trapper-line {
  display: grid;
  grid-template-columns: auto 1fr;
  align-items: center;
  gap: 0.7rem;
  min-height: 3.5rem;
  padding: 0.3rem 1rem;
  border: 2px solid #ffffff1c;
  border-radius: 18px;
  color: var(--haze);
}

.eyeing { border-color: #ff9d3c88; color: var(--torch); }
p { margin: 0; color: #fff; line-height: 1.35; }

:global(.compact) .trapper-line { min-height: 2.2rem; padding: 0 0.6rem; border-radius: 12px; font-size: 0.78rem; }
:global(.compact) p { line-height: 1.2; }

@media (forced-colors: active) {
  .eyeing { border-color: Highlight; }
}
