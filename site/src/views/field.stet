// A field's message is put after its label, so the wrapper keeps the two in one cell of a grid.
pub view Field(label: Str, children: view()) {
  <div><label>{label} children()</label></div>
}
