.brand {
  display: flex; align-items: center; gap: 0.5rem;
  font: 600 1.1rem var(--font-heading); color: inherit; text-decoration: none;
}
.me { display: flex; align-items: center; gap: 0.5rem; color: inherit; text-decoration: none }
.me span { max-width: 14rem; overflow: hidden; text-overflow: ellipsis; white-space: nowrap }
