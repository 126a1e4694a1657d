@import "stet/look";

@palette { color: #f07a18; gray: warm }

:root {
  --night: #15101f;
  --panel: #221a33;
  --cream: #f8edd3;
  --gold: #f7bb3c;
  --scarlet: #ff3355;
  --font-heading: Georgia, "Times New Roman", serif;
}

body { background: var(--night) }

main {
  display: grid;
  grid-template: auto minmax(0, 1fr) auto / minmax(0, 1fr);
  height: 100dvh;
  color: var(--cream);
}

main > header {
  display: flex;
  align-items: center;
  gap: 0.25rem 2rem;
  padding: 0.6rem 1.5rem;
}

h1 { margin: 0 auto 0 0; font-size: 1.7rem; white-space: nowrap }
h1 em { color: var(--gold); font-weight: 400 }

.stage { position: relative; background: radial-gradient(closest-side, #3a2542, var(--night) 150%) }
.stage > canvas { display: block; width: 100%; height: 100%; touch-action: none; user-select: none }
