// The valley as the plan shows it, under the network and the roof.
import ../drawing/scenery
import ../rules/plan

pub view Land() {
  <g aria-hidden="true">
    <rect class="floor" width={plan.width} height={plan.height}/>
    for contour in scenery.contour_lines {
      <path class="contour" class.major={contour.level % 25 == 0} d={contour.path}/>
    }

    <path class="river" d={scenery.river}/>
    <path class="road-edge" d={scenery.roads}/>
    <path class="road" d={scenery.roads}/>
    <path class="woods" d={scenery.woods}/>
    <path class="ridges" d={scenery.ridges}/>
    <path class="buildings" d={scenery.buildings}/>
    <g class="margin-notes">
      <path d="M60 1525v20h500v-20"/>
      <text x="310" y="1520">"500 m"</text>
      <path d="M90 190v-90m-18 30l18-32l18 32"/>
      <text x="90" y="80">"N"</text>
    </g>
  </g>
}
