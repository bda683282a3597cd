import ../gesture

// Floats over the foot of the bench, and holds the tools or the storm's question. The caller gives
// it a layout and a border color.
pub view FloatingPanel(children: view(), ...section) {
  <section class="floating-panel" on.pointerdown={gesture.note(:on_tools)} ...>children()</section>
}
