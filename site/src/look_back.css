.heads { display: flex; gap: 0; }
.heads :global([role="tab"]) { flex: 1; justify-content: center; padding: 0.2rem 0; }
.heads :global([aria-selected="false"] .portrait) { opacity: 0.5; }
.heads :global([aria-selected="true"] .portrait) { scale: 1.15; }
.mind { display: grid; gap: 0.4rem; margin: 0; padding: 0; --row-height: 1.95rem; }
.summary { font-size: 0.9rem; }
input { width: 100%; }
.paper .lead { margin-top: -0.6rem; color: #6b6048; font-size: 0.85rem; }
