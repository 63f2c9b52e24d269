.stage { grid-area: stage; position: relative; }
canvas { position: absolute; width: 100%; height: 100%; touch-action: manipulation; }
canvas.aiming { cursor: pointer; }
