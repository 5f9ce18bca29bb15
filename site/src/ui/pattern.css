.pattern {
  display: grid;
  grid-template-rows: auto minmax(0, 1fr) auto;
  gap: 0.5rem;
  min-height: 0;
}

.sheet {
  min-height: 0;
  border-radius: var(--radius);
  background: var(--table);
  overflow: hidden;
}

svg {
  display: block;
  width: 100%;
  height: 100%;
}

path.card { fill: white }

.marking {
  fill: none;
  stroke-width: 1.25px;
  vector-effect: non-scaling-stroke;
}

.marking.crease { stroke-dasharray: 5 3 }
.marking.glue { fill: #00a65144 }

.piece-number { fill: currentColor; text-anchor: middle; font-weight: 700 }

.panel-name { fill: #22252b; text-anchor: middle; font-weight: 600 }
.panel-name .size { fill: #666b75; font-weight: 400 }

.layers {
  display: flex;
  flex-wrap: wrap;
  gap: 0.25rem 1rem;
}

.layers label { display: flex; align-items: center; gap: 0.35rem }

.key { width: 1rem; border-top: 2px solid }
.key.crease { border-top-style: dashed }
.key.glue { height: 0.6rem; border: 1px solid; background: #00a65144 }
