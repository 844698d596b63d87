@media screen and (min-width: 56rem) { .wall-moves { max-height: 19rem; overflow-y: auto } }
