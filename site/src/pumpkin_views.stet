// How a pumpkin is shown, wherever it appears.
import ../../src/details { Color }
import ../../src/summary { Summary }

// A giant slumps under its own weight, so it's drawn low and lopsided.
pub view PumpkinArt(color: Color) {
  <svg class="pumpkin-art skin-{color.name}" viewBox="0 0 64 50" aria-hidden="true">
    <ellipse class="ground" cx="32" cy="46" rx="29" ry="3"/>
    <path
      class="rib-back"
      d="M26 13C12 7 1 19 2 33c1 11 11 14 24 12zM36 13c13-4 26 8 26 21 0 10-12 13-26 11z"
    />
    <path
      class="rib-middle"
      d="M30 12C18 8 10 20 11 33s9 15 19 13zM31 12c12-3 22 9 22 21s-11 15-22 13z"
    />
    <path class="rib-front" d="M31 11c-7 0-10 11-9 21s4 15 10 15 10-5 10-15-4-21-11-21z"/>
    <path class="stem" d="M27 14c2-4 1-7-1-10l6-2c2 4 2 8 3 12-3 1.5-5 1.5-8 0z"/>
    <path class="tendril" d="M34 10c4-6 10-6 9-2s-5 0-1-3 7-1 8 0"/>
  </svg>
}

// A pumpkin's picture, with its name over its parents' names.
pub view PumpkinTitle(pumpkin: Summary) {
  <div class="pumpkin-title">
    <PumpkinArt color={pumpkin.color}/>
    <div>
      <a class="pumpkin-name" href="/pumpkins/{pumpkin.id}">{pumpkin.name}</a>
      <small>{pumpkin.cross}</small>
    </div>
  </div>
}
