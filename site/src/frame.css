header {
  display: flex;
  align-items: center;
  justify-content: space-between;
  max-width: 84rem;
  margin: 0 auto;
  padding: 0.75rem 1.5rem;
}

.name {
  display: flex;
  align-items: center;
  gap: 0.6rem;
  color: var(--ink);
  font: 700 1.2rem var(--font-heading);
  text-decoration: none;
  white-space: nowrap;
}

.logo {
  width: 1.9rem;
  border-radius: 0.45rem;
  color: #33230a;
  background: var(--gold);
  font: 700 1.1rem/1.9rem var(--digits);
  text-align: center;
}

nav { display: flex }
nav [aria-pressed]:not(:hover) { color: inherit; background: none }

/* The look exempts a pressed button from forced colors, so it would inherit the page's pale ink. */
@media (forced-colors: active) {
  nav [aria-pressed] { forced-color-adjust: auto; color: inherit; background: none }
}

@media (max-width: 740px) {
  header { padding: 0.6rem 0.5rem 0.6rem 1rem }
  .name { font-size: 0.95rem }
  .logo { display: none }
  nav > * { width: min(2.5rem, 10.5vw); min-width: 0; padding-inline: 0 }
}
