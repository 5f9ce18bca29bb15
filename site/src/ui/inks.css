.handle { fill: transparent; cursor: pointer }

.handle.selected {
  stroke: #2ea8ff;
  stroke-width: 2px;
  vector-effect: non-scaling-stroke;
}
