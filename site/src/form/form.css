form { --gap: 1rem; max-width: none }
