// The little drawings that every picture of the town shares. Draw this once on the page.
//
// As on a real play mat, a house is seen from the front, lying with its door toward the street.
pub view Stickers() {
  <svg class="stickers" aria-hidden="true">
    <defs><Houses/><Plants/><Vehicles/></defs>
  </svg>
}

view Houses() {
  <g id="house-0" transform="rotate(-90)">
    <path class="wall" d="M-98 -10H98V105H-98Z"/>
    <path class="roof" d="M48 -60V-112H76V-40ZM-130 0L0 -122L130 0Z"/>
    <path class="window" d="M-78 28h36v38h-36ZM42 28h36v38h-36Z"/>
    <Door/>
  </g>
  <g id="house-1" transform="rotate(-90)">
    <path class="wall" d="M-106 -5H106V105H-106Z"/>
    <path class="roof" d="M-62 -80V-118H-34V-80ZM-136 5L-88 -88H88L136 5Z"/>
    <path class="window" d="M-86 32h44v36h-44ZM42 32h44v36h-44Z"/>
    <Door/>
  </g>
  <g id="house-2" transform="rotate(-90)">
    <path class="wall" d="M-80 -65H80V105H-80Z"/>
    <path class="roof" d="M-108 -56L0 -146L108 -56Z"/>
    <path class="window" d="M-56 -32h38v42h-38ZM18 -32h38v42h-38Z"/>
    <Door/>
  </g>
  <g id="house-3" transform="rotate(-90)">
    <path class="wall" d="M-104 -85H104V105H-104Z"/>
    <path class="roof" d="M-110 -102H110V-76H-110ZM-106 -12H106L128 32H-128Z"/>
    <path class="awning" d="M-100 10H110"/>
    <path class="window" d="M-82 -60h38v32h-38ZM-19 -60h38v32h-38ZM44 -60h38v32h-38Z"/>
    <path class="window" d="M-88 48h50v38h-50ZM38 48h50v38h-50Z"/>
    <Door/>
  </g>
}

view Door() {
  <path class="garden-path" d="M-22 108H22L28 192H-28Z"/>
  <path class="roof" d="M-21 105V58a21 21 0 0 1 42 0V105Z"/>
}

view Plants() {
  <g id="tree-0">
    <Trunk/>
    <circle cy="-20" r="92" fill="#3f9a4d"/>
    <circle cx="-26" cy="-46" r="44" fill="#5cb35f"/>
  </g>
  <g id="tree-1"><Trunk/><path d="M0 -130L66 -24H38L92 70H-92L-38 -24H-66Z" fill="#2c7f55"/></g>
  <g id="tree-2">
    <Trunk/>
    <circle cy="-12" r="80" fill="#58a944"/>
    <path class="apples" d="M-36 -30h0M22 -52h0M38 6h0M-12 22h0"/>
  </g>
  <g id="pond" transform="scale(0.68)">
    <path
      class="water"
      d="M-390 20C-400 -200 -190 -300 -20 -250S390 -270 390 -10S160 300 -30 270S-380 240 -390 20Z"
    />
    <path class="ripples" d="M-260 -60q30 -30 60 0t60 0M60 130q30 -30 60 0t60 0"/>
    <path d="M168 -108l44 10l-44 18Z" fill="#ec6a2c"/>
    <path d="M20 -80q50 30 100 8a34 34 0 1 1 40 6q10 70 -60 70t-80 -84Z" fill="#ffe066"/>
  </g>
}

// Each faces right.
view Vehicles() {
  <g id="car">
    <rect class="bodywork" x="-76" y="-38" width="152" height="76" rx="28"/>
    <path class="glass" d="M14 -24L38 -29Q48 0 38 29L14 24ZM-36 -23L-53 -26V26L-36 23Z"/>
  </g>
  <g id="van">
    <rect class="bodywork" x="-80" y="-37" width="162" height="74" rx="20"/>
    <rect class="bodywork cargo" x="-84" y="-40" width="108" height="80" rx="8"/>
    <path class="glass" d="M44 -25L64 -28V28L44 25Z"/>
  </g>
}

view Trunk() {
  <ellipse cx="12" cy="112" rx="62" ry="18" fill="#14281426"/>
  <path d="M-14 40H14V114H-14Z" fill="#8a5a36"/>
}
