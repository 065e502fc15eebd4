.packing {
  margin: 0;
  padding: 0.45rem 0.5rem;
  border-radius: 10px;
  background: color-mix(in oklab, var(--primary) 14%, var(--card));
  font-size: 0.78rem;
  line-height: 1.3;
  overflow-wrap: anywhere;
}
