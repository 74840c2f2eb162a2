// The key to the ladder's marks.
pub view Legend() {
  <ul class="legend atria" aria-label="Key">
    <li><Mark><circle class="ring" cx="11" cy="9" r="6.5"/></Mark>"A pacemaker fires"</li>
    <li><Mark><path class="diamond" d="M11 1l8 8-8 8-8-8z"/></Mark>"A placed impulse"</li>
    <li><Mark><path class="line" d="M7 1l8 16"/></Mark>"Conduction, with the AV delay in ms"</li>
    <li>
      <Mark><path class="line" d="M8 1l3 12"/><path class="end" d="M5 13h12"/></Mark>
      "An impulse stalls"
    </li>
    <li>
      <Mark><path class="stalled-diamond" d="M11 1l8 8-8 8-8-8z"/></Mark>
      "An impulse stalls where it's placed"
    </li>
    <li>
      <Mark><rect class="hatched" x="1" y="1" width="20" height="16" fill="url(#hatch)"/></Mark>
      "Tissue is busy or recovering"
    </li>
    <li><Mark><path class="line dashed" d="M9 1l4 16"/></Mark>"Conduction by the extra pathway"</li>
    <li>
      <Mark>
        <path class="line dashed" d="M11 0v12"/><path class="cross" d="M7 9l8 8m0-8l-8 8"/>
      </Mark>
      "An impulse stalls at the pathway"
    </li>
    <li>
      <Mark><rect class="pathway-bar" x="1" y="5" width="20" height="8"/></Mark>
      "The pathway is busy or recovering"
    </li>
    <li>
      <Mark><path class="line" d="M7 1l8 16"/><path class="thin" d="M15 17V1"/></Mark>
      "An impulse turns back in a chamber"
    </li>
    <li>
      <Mark><path class="ramp" d="M1 16L21 4v12z"/></Mark>
      "A pacemaker waits"
    </li>
    <li>
      <Mark><path class="pause-bar" d="M1 2h2v5h16V2h2v14h-2v-5H3v5H1z"/></Mark>
      "A pacemaker is paused"
    </li>
  </ul>
}

view Mark(children: view()) { <svg viewBox="0 0 22 18" aria-hidden="true">children()</svg> }
