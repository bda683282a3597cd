path {
  stroke-linecap: round;
  stroke-linejoin: round;
}

.coral,
.clam {
  animation: sprout 1.6s ease-in-out;
  transition: scale 1.2s;
}

.coral {
  fill: currentColor;
  stroke: #3a123c55;
}

.species-staghorn,
.species-grass {
  fill: none;
  stroke: currentColor;
}

.species-staghorn { stroke-width: 3.6; }
.species-grass { stroke-width: 2; opacity: 0.7; }

.rubble { stroke: #fff; stroke-width: 2.5; }

.valve { fill: #fbf3e1; stroke: #5e5140; }
.ribs { stroke: #c2b194; stroke-width: 1.5; }
.mantle { fill: none; stroke: #2b3fd0; stroke-width: 6; }
.spots { fill: none; stroke: #7dfbf0; stroke-width: 1.8; stroke-dasharray: 0 3.5; }

.fish {
  animation: drift 5s ease-in-out infinite alternate;
}

@keyframes sprout {
  from { scale: 0; }
}

@keyframes drift {
  to { translate: -14px 3px; }
}
