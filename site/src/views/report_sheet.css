.paper {
  margin: 0;
  padding: clamp(1rem, 3vw, 2.25rem);
  overflow-x: auto;
  white-space: pre;
  border: 0;
  border-radius: 4px;
  background: #efe7d4;
  color: #2a2418;
  font-size: 0.9rem;
  line-height: 1.75;
}
