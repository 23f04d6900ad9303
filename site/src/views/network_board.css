fieldset {
  display: grid;
  grid-template-columns: repeat(auto-fill, minmax(13rem, 1fr));
  gap: 0.5rem 1rem;
  margin: 0;
  padding: 0;
  border: 0;
}
legend { margin-bottom: 0.6rem; padding: 0; font-weight: 600 }
