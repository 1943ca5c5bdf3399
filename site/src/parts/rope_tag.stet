import ../rules/rope { Colour }

// A short twist of rope in its own colour, before its name.
pub view RopeTag(colour: Colour, children: view()) {
  <span class="rope-tag"><i style.background-color={colour.paint}></i><span>children()</span></span>
}
