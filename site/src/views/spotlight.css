#spotlight {
  position: absolute;
  width: 1px;
  height: var(--lane-height);
  pointer-events: none;
  scroll-margin: 6rem 45vw var(--dock-room);
}

.on-panorama {
  top: 0;
}
