.sun { fill: #fff6d4; transition: transform 1.6s ease-in-out }
.fading { transition: opacity 1.6s }
.swell { fill: #8a5a1c; opacity: 0.05 }
.tuft, .birds, .boughs, .current { fill: none; stroke-linecap: round }
.tuft { stroke: #85702c; stroke-width: 1.5; opacity: 0.4 }
.birds { stroke: #6b3b42; stroke-width: 2 }
.shade { fill: var(--ink); opacity: 0.13 }
.boughs { stroke: #5b3b26; stroke-width: 6 }
.canopy { fill: #5f7336 }
.far .boughs { stroke: #7d4c44 }
.far .canopy, .giraffe { fill: #7d4c44 }

.current {
  stroke: #d9f5f4;
  stroke-width: 3;
  stroke-dasharray: 26 54;
  opacity: 0.6;
  /* This repaints the map on every frame, so it stops while the player sits and thinks. */
  animation: flow 5s linear 4;
}

@keyframes flow { to { stroke-dashoffset: -80 } }
