.samples { display: flex; flex-basis: 100%; flex-wrap: wrap; align-items: baseline; gap: 0 0.7rem }
button { font-size: inherit }
