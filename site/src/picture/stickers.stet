// The little drawings that every picture of the town shares. Draw this once on the page.
//
// As on a real play mat, a house is seen from the front, lying with its door toward the street.
pub view Stickers() {
  <svg class="stickers" aria-hidden="true">
    <defs><Houses/><Landmarks/><Plants/><Vehicles/></defs>
  </svg>
}

view Houses() {
  <g id="house-0" transform="rotate(-90)">
    <path class="wall" d="M-98 -10H98V105H-98Z"/>
    <path class="roof" d="M48 -60V-112H76V-40ZM-130 0L0 -122L130 0Z"/>
    <path class="window" d="M-78 28h36v38h-36ZM42 28h36v38h-36Z"/>
    <Door/>
  </g>
  <g id="house-1" transform="rotate(-90)">
    <path class="wall" d="M-106 -5H106V105H-106Z"/>
    <path class="roof" d="M-62 -80V-118H-34V-80ZM-136 5L-88 -88H88L136 5Z"/>
    <path class="window" d="M-86 32h44v36h-44ZM42 32h44v36h-44Z"/>
    <Door/>
  </g>
  <g id="house-2" transform="rotate(-90)">
    <path class="wall" d="M-80 -65H80V105H-80Z"/>
    <path class="roof" d="M-108 -56L0 -146L108 -56Z"/>
    <path class="window" d="M-56 -32h38v42h-38ZM18 -32h38v42h-38Z"/>
    <Door/>
  </g>
  <g id="house-3" transform="rotate(-90)">
    <path class="wall" d="M-104 -85H104V105H-104Z"/>
    <path class="roof" d="M-110 -102H110V-76H-110ZM-106 -12H106L128 32H-128Z"/>
    <path class="awning" d="M-100 10H110"/>
    <path class="window" d="M-82 -60h38v32h-38ZM-19 -60h38v32h-38ZM44 -60h38v32h-38Z"/>
    <path class="window" d="M-88 48h50v38h-50ZM38 48h50v38h-50Z"/>
    <Door/>
  </g>
}

view Door() {
  <path class="garden-path" d="M-22 108H22L28 192H-28Z"/>
  <path class="roof" d="M-21 105V58a21 21 0 0 1 42 0V105Z"/>
}

// Each has an outline and a sign of its own, so they can be told apart in black and white too. They
// fit in plots.building_radius.
view Landmarks() {
  <g id="landmark-school" class="school" transform="rotate(-90)">
    <path class="wall" d="M-110 -6H110V82H-110Z"/>
    <path class="roof" d="M-136 0L-104 -52H104L136 0Z"/>
    <path class="wall" d="M-44 0V-92H44V0Z"/>
    <path class="roof" d="M-58 -88L0 -136L58 -88Z"/>
    <circle class="clock" cy="-45" r="31"/>
    <path class="hands" d="M0 -65V-45H16"/>
    <path
      class="letters"
      d="M-86 64L-64 18L-42 64M-78 50H-50M-16 40H2a11 11 0 0 0 0 -22H-16V64H5a12 12 0 0 0 0 -24M84 25a23 23 0 1 0 0 32"
    />
  </g>
  <g id="landmark-fire_station" class="fire-station" transform="rotate(-90)">
    <path class="wall" d="M-100 94V-34H-58V-62H58V-34H100V94Z"/>
    <path class="roof" d="M-122 -42H-58V-20H-122ZM58 -42H122V-20H58Z"/>
    <path class="garage" d="M-84 94V40a26 26 0 0 1 26 -26H-36a26 26 0 0 1 26 26V94Z"/>
    <path class="garage" d="M10 94V40a26 26 0 0 1 26 -26H58a26 26 0 0 1 26 26V94Z"/>
    <path class="slats" d="M-84 46h74M-84 70h74M10 46h74M10 70h74"/>
    <path
      class="flame"
      d="M0 -4C-50 -4 -58 -56 -34 -92Q-28 -76 -18 -72Q-22 -112 6 -137Q8 -108 30 -88C60 -58 50 -4 0 -4Z"
    />
    <path d="M0 -12C-26 -12 -26 -42 0 -68C26 -42 26 -12 0 -12Z" fill="#f4701f"/>
  </g>
  <g id="landmark-hospital" class="hospital" transform="rotate(-90)">
    <path class="wall" d="M-116 -26H116V76H-116Z"/>
    <path class="roof" d="M-126 -44H126V-22H-126Z"/>
    <path class="wall" d="M-74 -116H74V100H-74Z"/>
    <path d="M-20 -98H20V-60H58V-20H20V18H-20V-20H-58V-60H-20Z" fill="#e0262b"/>
    <path class="window" d="M-36 40H0V100H-36ZM0 40H36V100H0ZM-104 0h18v44h-18ZM86 0h18v44h-18Z"/>
  </g>
}

view Plants() {
  <g id="tree-0">
    <Trunk/>
    <circle cy="-20" r="92" fill="#3f9a4d"/>
    <circle cx="-26" cy="-46" r="44" fill="#5cb35f"/>
  </g>
  <g id="tree-1"><Trunk/><path d="M0 -130L66 -24H38L92 70H-92L-38 -24H-66Z" fill="#2c7f55"/></g>
  <g id="tree-2">
    <Trunk/>
    <circle cy="-12" r="80" fill="#58a944"/>
    <path class="apples" d="M-36 -30h0M22 -52h0M38 6h0M-12 22h0"/>
  </g>
  <g id="pond" transform="scale(0.68)">
    <path
      class="water"
      d="M-390 20C-400 -200 -190 -300 -20 -250S390 -270 390 -10S160 300 -30 270S-380 240 -390 20Z"
    />
    <path class="ripples" d="M-260 -60q30 -30 60 0t60 0M60 130q30 -30 60 0t60 0"/>
    <path d="M168 -108l44 10l-44 18Z" fill="#ec6a2c"/>
    <path d="M20 -80q50 30 100 8a34 34 0 1 1 40 6q10 70 -60 70t-80 -84Z" fill="#ffe066"/>
  </g>
}

// Each faces right.
view Vehicles() {
  <g id="car">
    <rect class="bodywork" x="-76" y="-38" width="152" height="76" rx="28"/>
    <path class="glass" d="M14 -24L38 -29Q48 0 38 29L14 24ZM-36 -23L-53 -26V26L-36 23Z"/>
  </g>
  <g id="van">
    <rect class="bodywork" x="-80" y="-37" width="162" height="74" rx="20"/>
    <rect class="bodywork cargo" x="-84" y="-40" width="108" height="80" rx="8"/>
    <path class="glass" d="M44 -25L64 -28V28L44 25Z"/>
  </g>
}

view Trunk() {
  <ellipse cx="12" cy="112" rx="62" ry="18" fill="#14281426"/>
  <path d="M-14 40H14V114H-14Z" fill="#8a5a36"/>
}
