ul { display: grid; grid-template-columns: repeat(auto-fill, minmax(7.6rem, 1fr)); gap: 0.6rem; margin: 0; padding: 0; list-style: none; }
li { margin: 0; }
button { display: block; width: 100%; padding: 0; }
button:hover .frame { filter: brightness(1.2); }
.frame { position: relative; display: block; aspect-ratio: 3 / 2; overflow: hidden; border-radius: 4px; }
.caption { display: block; padding-top: 0.15rem; font-size: 0.72rem; }
