svg {
  display: block;
  width: 100%;
  height: 100%;
}

.slice {
  height: 100%;
  transition: scale 0.35s;
}

/* The bands are already drawn in their new order, so these two mirrors cancel out. Only the outer
   one takes time, which shows the slice turning over. */
.flipped,
.flipped svg {
  scale: -1 1;
}
