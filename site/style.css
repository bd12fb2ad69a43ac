@import "stet/look";
@import "./styles/scene.css";
@import "./styles/coat.css";
@import "./styles/story.css";
@import "./styles/orders.css";
@import "./styles/tray.css";
@import "./styles/finale.css";
@import "./styles/shelf.css";
@import "./styles/layouts.css";

@palette { color: #1f6f68; gray: warm }

:root {
  --font-heading: "Iowan Old Style", "Palatino Linotype", Palatino, Georgia, serif;
  --radius: 12px;
  --ink: #3b2b3a;
  --counter: light-dark(#f8efe2, #1d191d);
  --paper: light-dark(#fffdf8, #29232a);
  --edge: light-dark(#e3d5c1, #443a45);
  --snip: light-dark(#c22b37, #ff8d94);
}

/* A dye has one color for wool, and a deeper one for its curls. */
.dye-white { --wool: #fffaf0; --curl: #b9a894 }
.dye-blue { --wool: #a9d4f5; --curl: #3f86bd }
.dye-gold { --wool: #ffd978; --curl: #bf8a12 }
.dye-pink { --wool: #f9b4cb; --curl: #cc5480 }
.dye-green { --wool: #b9de8e; --curl: #5b9330 }
.dye-violet { --wool: #cdb8f2; --curl: #8261c4 }

.for-touch { display: none }

@media (pointer: coarse) {
  .for-touch { display: revert-layer }
  .for-mouse { display: none }
}

@media (prefers-reduced-motion: reduce) {
  .salon * { animation: none !important; transition: none !important }
}
