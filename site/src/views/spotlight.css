/* The room under the chosen strip takes both a measurement and a guess. --covered is just what the
   tools hide now, which is more when a long message makes them taller. --usual-room is a little over
   their usual height, so that a strip that the page goes to doesn't end up hard against them. */
#spotlight {
  position: absolute;
  width: 1px;
  height: var(--lane-height);
  pointer-events: none;
  --covered: calc(var(--dock-height) + var(--dock-margin));
  --usual-room: 7rem;
  scroll-margin: 6rem 45vw max(var(--usual-room), var(--covered));
}

@media (width < 68rem) {
  #spotlight {
    --usual-room: 12.5rem;
  }
}

@media (width < 44rem) {
  #spotlight {
    --usual-room: 13.5rem;
  }
}

/* A strip that was tapped or dragged stays under the pointer, unless some of it is hidden. */
#spotlight.only-if-hidden {
  scroll-margin-block: 0 var(--covered);
}

/* Here the tools lie below the bench, and scroll with the page. */
@media (height < 30rem) {
  #spotlight.only-if-hidden {
    scroll-margin-block: 0;
  }

  /* A browser takes anything that runs off both edges of the window to be in view. So this only
     scrolls the bench sideways, and leaves the tools under the pointer. */
  #spotlight.keeping-tools {
    scroll-margin-block: 1000vh;
  }
}

.on-panorama {
  top: 0;
}
