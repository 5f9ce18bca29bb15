.eye {
  position: absolute;
  inset: 0;
  pointer-events: none;
}

.space {
  position: absolute;
  top: 50%;
  left: 50%;
  transform-style: preserve-3d;
}

.plate {
  position: absolute;
  top: 0;
  left: 0;
  transform-origin: 0 0;
  will-change: transform;
}

.plate > svg, .product {
  display: block;
  width: 100%;
  height: 100%;
  max-width: none;
}

.bare { fill: #e3d2b4 }
.from-inside .print { visibility: hidden }

/* A pale edge stands for the worn crease, and keeps the faces of a dark box apart. */
.rim {
  fill: none;
  stroke: #b9b4a866;
  stroke-width: 1.5px;
  vector-effect: non-scaling-stroke;
}

.product {
  background: linear-gradient(135deg, #aab2bd, #8b94a1);
  box-shadow: inset 0 0 0 1px #ffffff55;
}

.guide {
  fill: none;
  stroke: #ff3ea5;
  stroke-width: 1.25px;
  stroke-dasharray: 4 4;
  vector-effect: non-scaling-stroke;
}
