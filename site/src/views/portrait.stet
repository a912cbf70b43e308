// A machine out in the polar night. Its lamps are lit while it works.
import ../rules/station { Shape }

pub view Portrait(shape: Shape, is_working: Bool) {
  <svg
    class="portrait"
    class.lit={is_working}
    viewBox="0 0 220 76"
    preserveAspectRatio="xMidYMax meet"
    aria-hidden="true"
  >
    <path
      class="stars"
      d="M14 14h.1M38 30h.1M57 9h.1M171 12h.1M192 27h.1M207 8h.1M24 44h.1M150 5h.1"
    />
    <path
      class="ridge"
      d="M-200 66V50l120-8 60 12 34-10 22 9 30-7 60 12 48-14 20 8 24-6 70 9 132-7v18z"
    />
    <rect class="snow" x="-200" y="64" width="620" height="12"/>
    <ellipse class="glow" cx="116" cy="68" rx="78" ry="5"/>
    match shape {
      :generator => <Generator/>
      :vehicle => <Vehicle/>
      :other => <Boiler/>
    }
  </svg>
}

view Generator() {
  <Exhaust x={88} y={14}/>
  <rect class="iron" x="85" y="14" width="6" height="14" rx="1"/>
  <rect class="iron" x="68" y="62" width="84" height="6" rx="2"/>
  <rect class="paint" x="72" y="26" width="76" height="37" rx="3"/>
  <path class="seam" d="M80 35h22M80 41h22M80 47h22M80 53h22M110 28v33"/>
  <rect class="lamp" x="118" y="34" width="22" height="11" rx="2"/>
  <circle class="lamp" cx="122" cy="53" r="2.5"/>
  <circle class="iron" cx="135" cy="53" r="3.5"/>
  <path class="drift" d="M96 27q10-7 26-5t27 5z"/>
}

view Vehicle() {
  <Exhaust x={80} y={16}/>
  <path class="beam" d="M150 43l62-9v30z"/>
  <rect class="iron" x="78" y="16" width="4" height="22" rx="1"/>
  <path class="paint" d="M70 36h18V23q0-3 3-3h34l10 16 13 2q3 1 3 4v10H70z"/>
  <path class="lamp" d="M93 25h13v11H93zM110 25h12l7 11h-19z"/>
  <rect class="lamp" x="147" y="41" width="5" height="5" rx="2"/>
  <rect class="iron" x="64" y="52" width="92" height="16" rx="8"/>
  for x in [73, 91, 110, 129, 147] { <circle class="wheel" cx={x} cy="60" r="4.5"/> }
  <path class="drift" d="M88 21q8-7 20-5t18 5z"/>
}

view Boiler() {
  <Exhaust x={124} y={12}/>
  <rect class="iron" x="121" y="12" width="6" height="16" rx="1"/>
  <path class="iron" d="M86 58h7v10h-7zM127 58h7v10h-7zM138 42h14v26h-5V47h-9z"/>
  <rect class="paint" x="78" y="25" width="64" height="37" rx="16"/>
  <path class="seam" d="M94 27v33M126 27v33"/>
  <circle class="lamp" cx="110" cy="44" r="8"/>
  <path class="drift" d="M88 27q8-7 18-6t14 5z"/>
}

view Exhaust(x: Int, y: Int) {
  <g class="exhaust">
    for puff in 0..3 {
      <circle cx={x} cy={y} r="4" style.animation-delay="{puff * -800}ms"/>
    }
  </g>
}
