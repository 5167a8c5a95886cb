.link-notice {
  display: flex;
  align-items: center;
  gap: 0.5rem;
  width: fit-content;
  margin: 0 auto 1rem;
  padding: 0.3rem 0.3rem 0.3rem 0.9rem;

  & p { margin: 0; }
}
