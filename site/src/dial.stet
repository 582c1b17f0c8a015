// The slider for the heat.
import icons { Icon }
import ./rules/heat { Degrees }

pub var degrees: Degrees = heat.ideal

pub fn turn(change: Int) {
  @degrees = (@degrees + change).clamp(heat.coldest, heat.hottest)
}

pub view Dial() {
  <div class="heat">
    <Icon name={icons.flame}/>
    <input
      type="range"
      aria-label="Heat"
      min={heat.coldest}
      max={heat.hottest}
      value={edit @degrees}
    />
    <span class="number">"{@degrees} °C"</span>
  </div>
}
