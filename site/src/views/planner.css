.planner {
  display: grid;
  grid-template-columns: auto 1fr auto;
  align-items: center;
  gap: 0.7rem;
  padding: 0.8rem 1rem;
  border: 2px dashed #7fd4ff44;
  border-radius: 18px;
  color: var(--chalk);
  outline: none;
}

p { margin: 0; color: var(--haze); line-height: 1.35; }
.sound { color: var(--chalk); }
.leaky { color: #ff9585; }

:global(.compact) .planner { min-height: 2.2rem; padding: 0 0.6rem; border-radius: 12px; font-size: 0.78rem; }
:global(.compact) p { line-height: 1.2; }
