.shelf {
  display: grid;
  grid-template-columns: repeat(auto-fill, minmax(8.5rem, 1fr));
  gap: 1rem;
  padding: 0;
  list-style: none;
}

li { margin: 0 }

.cover {
  display: grid;
  grid-template: auto 1fr auto 1.9rem / 100%;
  gap: 0;
  align-items: center;
  width: 100%;
  height: 8.75rem;
  overflow: hidden;
  border-radius: 5px 5px 2px 2px;
  text-align: center;
  white-space: normal;
  background: #fffcf2;
  box-shadow: 0 2px 0 #e2d8bd, 0 4px 0 #a88b62, 0 4px 8px rgb(0 0 0 / 0.3);
  transition: translate 0.15s;
}

.cover:hover { translate: 0 -3px }

.tape {
  padding: 0.15rem;
  font: 600 0.85rem/1.5 var(--font-heading);
  color: #f0d9a0;
  background: #8c2c27;
}

[aria-current="true"] .tape { background: #1b3480 }

strong {
  padding: 0 0.5rem;
  font: italic 1.15rem/1.1 var(--font-heading);
  color: #1b3480;
}

.score {
  font-size: 0.8rem;
  font-weight: 600;
  color: #0a6d56;
}

.star { color: #8f5f00 }
