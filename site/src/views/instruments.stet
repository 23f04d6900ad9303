// The two close-ups in a recommendation: the mast, and the compass.
import ../rules/aim { Bearing }

const roof_y = 112
const section_pixels = 16

pub view MastPicture(sections: Int, tilt: F64) {
  top = roof_y - sections * section_pixels

  <svg viewBox="0 0 150 140" aria-hidden="true">
    <rect class="wall" x="42" y={roof_y + 14} width="66" height="14"/>
    <path class="tiles" d="M32 {roof_y + 16}L75 {roof_y}L118 {roof_y + 16}z"/>
    for number in 1..=sections {
      y = roof_y - number * section_pixels
      <rect class="section" x="72" y={y} width="6" height={section_pixels} rx="1.5"/>
      <text x="61" y={y + 12}>"{number}"</text>
    }

    <g id="dish" transform="translate(75 {top - 2}) rotate({(-tilt).to_fixed(1)})">
      <path class="dish" d="M13-12Q-5 0 13 12z"/>
      <path class="waves" d="M22-6q4 6 0 12M30-9q6 9 0 18M38-12q8 12 0 24"/>
    </g>
  </svg>
}

pub view Compass(bearing: Bearing) {
  <svg viewBox="-75 -70 150 140" aria-hidden="true">
    <circle class="dial" r="52"/>
    for degrees in 0..360 by 15 {
      <path
        class="tick"
        d="M0-52v{if degrees % 45 == 0 { 9 } else { 4 }}"
        transform="rotate({degrees})"
      />
    }

    <text y="-57">"N"</text>
    <text x="62" y="4">"E"</text>
    <text y="66">"S"</text>
    <text x="-63" y="4">"W"</text>
    <g id="needle" transform="rotate({bearing})">
      <path class="tail" d="M-7 0L0 22L7 0z"/>
      <path class="tiles" d="M-7 0L0-48L7 0z"/>
    </g>
    <circle class="wall" r="3"/>
  </svg>
}
