.sample {
  display: flex;
  flex-wrap: wrap;
  align-items: center;
  gap: 0.4rem;
  padding: 0.35rem 0.4rem 0.35rem 1rem;
  border: 1px dashed var(--away);
  border-radius: var(--radius);
}

p { flex: 1 1 20rem }
