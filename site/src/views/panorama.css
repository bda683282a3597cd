.panorama {
  display: block;
  width: 100%;
  overflow: visible;
}

/* Each site has its own time of day. */
.site-lagoon { --sky: #79c4dc; --horizon: #fdebc8; --shallows: #2ab7b9; --depths: #0d5573; }
.site-pass { --sky: #8f7fc0; --horizon: #ffc191; --shallows: #2a9db4; --depths: #153f70; }
.site-wall { --sky: #27356e; --horizon: #d98ca6; --shallows: #2670ab; --depths: #11265a; }

.sky-top { stop-color: var(--sky); }
.horizon { stop-color: var(--horizon); }
.shallows { stop-color: var(--shallows); }
.depths { stop-color: var(--depths); }

.water { stroke: #fff8; }
.sunbeam { fill: #ffffff0e; }
.far-reef { fill: #06283f55; }
.sand { fill: #c4b48f; }
.boat { fill: #17384a; }
.cloud { fill: #3c3a5e; stroke: #706d9b; }
.breakers { fill: #1b506c; stroke: #dcf3f7; stroke-width: 1.3; }

.murk {
  transition: translate 1.4s ease-in-out, opacity 1.4s ease-in;
}

.murk.cleared {
  opacity: 0;
}

.murk text {
  fill: #8faab6;
  font: italic 18px var(--font-heading);
  text-anchor: end;
}

.tempest {
  animation: gather 1.2s ease-out;
}

.rain {
  stroke: #cfe3ff99;
  stroke-dasharray: 6 6;
  animation: pour 0.4s linear infinite;
}

.lightning {
  fill: #fff3b8;
  filter: drop-shadow(0 0 6px #ffd56a);
  animation: strike 0.25s 1s backwards;
}

@keyframes gather {
  from { opacity: 0; }
}

@keyframes pour {
  to { stroke-dashoffset: -12; }
}

@keyframes strike {
  from { scale: 1 0; }
}
