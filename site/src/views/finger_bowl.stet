// The bowl that a finger is wetted in. It has its own water, so the jug's is never used up.
import ../state/playing

pub view FingerBowl() {
  live percent = (playing.rims.wetness * 100.0).round().to_int_clamped(0, 100)

  <button
    class="plain finger-bowl"
    class.needed={playing.rims.is_drying()}
    aria-label="Wet your finger"
    aria-keyshortcuts="0"
    on.click={playing.dip()}
  >
    <svg viewBox="-42 -16 84 50" aria-hidden="true">
      <path
        class="brass"
        d="M -40 0 C -38 22 -20 29 -14 29 v 2 q 14 4 28 0 v -2 C 20 29 38 22 40 0 Z"
      />
      <ellipse class="brass inside" rx="40" ry="12"/>
      <ellipse class="pool" cy="2" rx="35" ry="9"/>
      <ellipse class="lemon" cx="11" cy="1" rx="12" ry="3.8"/>
      <path class="lemon" d="M 0 1 h 22 M 5 -2 l 12 6 M 17 -2 l -12 6"/>
    </svg>
    <span>
      "Wet your finger"<span class="wetness"><span style.width="{@percent}%"></span></span>
    </span>
  </button>
}
