section { max-width: 32rem; overflow-wrap: anywhere }
