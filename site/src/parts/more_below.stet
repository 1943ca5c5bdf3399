import icons { Icon }

// A sign that rides on a pinned bar until the screen's last part comes up, and then goes behind it.
// Its parent's style gives the bar's height, the gap between its parts and the colour behind them.
pub view MoreBelow(children: view()) {
  <p class="more-below" aria-hidden="true">"More below"<Icon name={icons.chevron_down}/></p>
  <section class="group last-part">children()</section>
}
