// The key to the plan, and what the page takes for granted.
import icons { Icon }
import ../rules/mast { max_sections, section_length }
import ../words

pub view Legend() {
  <ul class="legend" aria-label="Key to the plan">
    <li><Icon name={icons.globe} class="online"/>"Gateway"</li>
    <li><Icon name={icons.radio_tower} class="online"/>"Relay"</li>
    <li><Icon name={icons.unplug}/>"Cut off"</li>
    <li><Icon name={icons.power_off}/>"Switched off"</li>
    <li><Icon name={icons.x} class="cross"/>"Broken link"</li>
    <li><span class="dots"></span>"Link out of use"</li>
    <li><span class="swatch wood"></span>"Trees"</li>
    <li><span class="swatch crag"></span>"Ridge"</li>
    <li><span class="swatch block"></span>"Buildings"</li>
    <li>"Browner ground is higher"</li>
  </ul>
}

pub view Primer() {
  <div class="primer">
    <div>
      <h3>"Seeing it isn’t enough"</h3>
      <p>
        "Radio needs a cigar-shaped space round the sight line, called the first Fresnel zone. "
        "Halfway along a 1 km link at 5 GHz, it reaches almost 4 m below the line. "
        "This guide keeps all of it clear."
      </p>
    </div>
    <div>
      <h3>"Your tallest guess counts"</h3>
      <p>
        "You give each height as a range, and the link has to clear the top of it. "
        "The mast is the fewest {words.from_centimeters(section_length)} sections that do so. "
        "If it would take more than {max_sections}, the guide tries the next nearest relay."
      </p>
    </div>
    <div>
      <h3>"It only knows what you tell it"</h3>
      <p>
        "The shape of the ground comes from the plan, and all the rest from your answers, "
        "which stay in this browser. The valley is made up, so don’t build a real mast from it."
      </p>
    </div>
  </div>
}
