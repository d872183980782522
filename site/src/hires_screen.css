.read { display: inline-flex; align-items: center; gap: 0.6rem }
progress { width: 5rem }
