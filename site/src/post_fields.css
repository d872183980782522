textarea { min-height: 20rem; max-height: none; line-height: 1.55 }
