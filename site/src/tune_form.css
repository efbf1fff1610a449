form { max-width: none; gap: 1.25rem }
