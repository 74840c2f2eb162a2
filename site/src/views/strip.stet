// The frame that keeps the trace and the ladder on one time axis, with their names beside them.
import ../rules/rhythm { Tier }
import ./geometry { across, band, down }

pub view Row(label: view(), children: view()) {
  <div class="strip-row">
    <div class="gutter">label()</div>
    <div class="plot">children()</div>
  </div>
}

pub view Seconds(length: Int) {
  <div class="seconds" aria-hidden="true">
    for second in 0..length / 1000 {
      <span style.left="{across(second * 1000, length)}%">"{second} s"</span>
    }
  </div>
}

pub view TierNames() {
  for tier in Tier.all {
    <div class="tier-name {tier.name}" style.top="{down(band(tier).middle())}%">
      <b>{tier.letters}</b>
      <span>{tier.label}</span>
    </div>
  }
}

pub view Caption(children: view()) { <span class="caption">children()</span> }
