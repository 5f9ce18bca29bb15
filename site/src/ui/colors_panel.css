.choice { padding: 0.25rem; font-size: 0.8rem; gap: 0.125rem }

.sample {
  display: flex;
  justify-content: center;
  gap: 0.25rem;
  width: 100%;
  padding: 0.375rem;
  border-radius: 0.3rem;
  box-shadow: inset 0 0 0 1px #80808040;
}

.sample i { width: 0.875rem; height: 0.875rem; border-radius: 50% }

.tone { display: flex; align-items: center; gap: 0.5rem; white-space: nowrap }
.tone input { flex: none; width: 2.25rem }

.heading { display: flex; align-items: center; justify-content: space-between; margin-top: 0.5rem }
.heading h2 { margin: 0 }

.stripe {
  padding: 0.625rem;
  border: 1px solid var(--border);
  border-radius: var(--radius);
  background: var(--card);
}

.course { display: flex; align-items: center; gap: 0.25rem; margin-bottom: 0.5rem }
.course select { flex: 1; min-width: 0 }
