header { display: flex; flex-wrap: wrap; align-items: center; gap: 8px 20px }
.title { margin-right: auto }
p { display: flex; flex-wrap: wrap; align-items: center; gap: 2px 10px; margin: 0 }
.about { color: var(--muted-foreground); font-size: 0.9rem; overflow-wrap: anywhere }
.buttons { display: flex; flex-wrap: wrap; align-items: center; gap: 6px }

hgroup { display: flex; flex-wrap: wrap; align-items: baseline; gap: 0 14px }

.question {
  color: var(--primary-text);
  font-family: var(--font-heading);
  font-size: 1.15rem;
  font-style: italic;
}
