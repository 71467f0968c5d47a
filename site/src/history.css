.history {
  margin-top: 1.25rem;
}

header {
  display: flex;
  align-items: center;
  justify-content: space-between;
}

h2 {
  color: var(--gold);
  font: italic 1.5rem var(--font-heading);
}

ul {
  display: grid;
  grid-template-columns: repeat(auto-fill, minmax(min(14rem, 45%), 1fr));
  gap: 0.6rem;
  margin: 0.6rem 0 0;
  padding: 0;
  list-style: none;
}

li {
  margin: 0;
}

li button {
  display: grid;
  grid-template-columns: 1fr;
  align-content: start;
  gap: 0.3rem;
  width: 100%;
  height: 100%;
  padding: 0.6rem 0.75rem;
  border-radius: 6px;
  background: var(--velvet);
  color: var(--paper);
}

li button:hover {
  background: var(--lit-velvet);
}

li span {
  display: flex;
  align-items: center;
  justify-content: space-between;
  font: 0.95rem var(--font-heading);
}

li small {
  color: #d5b5f5;
  font: italic 0.85rem / 1.2 var(--font-heading);
}

rect { fill: var(--gold); }
.role-plain { fill: #3fb3bb; }
.role-ending { fill: #e8627f; }
