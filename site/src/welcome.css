.welcome { display: grid; align-items: center; gap: 2rem 4rem }
.stack { --gap: 1.25rem; max-width: 36rem }
h1 { font-size: clamp(1.8rem, 4vw, 3rem); line-height: 1.1 }
p { font-size: 1.05rem }

@media (min-width: 56rem) { .welcome { grid-template-columns: 1fr 24rem; min-height: 80dvh } }
