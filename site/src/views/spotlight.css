#spotlight {
  position: absolute;
  width: 1px;
  height: var(--lane-height);
  pointer-events: none;
  --covered: calc(var(--dock-height) + var(--dock-margin));
  scroll-margin: 6rem 45vw max(var(--dock-room), var(--covered));
}

/* A strip that was tapped or dragged stays under the pointer, unless some of it is hidden. */
#spotlight.after-strip {
  scroll-margin-block: 0 var(--covered);
}

/* Here the tools lie below the bench, and scroll with the page. */
@media (height < 30rem) {
  #spotlight.after-strip {
    scroll-margin-block: 0;
  }

  /* A browser takes anything that runs off both edges of the window to be in view. So this only
     scrolls the bench sideways, and leaves the tools under the pointer. */
  #spotlight.after-tools {
    scroll-margin-block: 1000vh;
  }
}

.on-panorama {
  top: 0;
}
