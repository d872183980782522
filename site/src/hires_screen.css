.read { display: inline-flex; align-items: center; gap: 0.6rem }
progress { width: 5rem }
.name { flex-wrap: nowrap }
@media (max-width: 60rem) { progress { width: 2rem } }
