.lapsed, .unread-work {
  margin-top: 1rem;
  padding: 0.5rem 1rem;
  border: var(--rule);
  overflow-wrap: anywhere;
}

.lapsed > :is(p, button) { margin-block: 0.5rem; }

@media print {
  .lapsed, .unread-work { display: none; }
}
