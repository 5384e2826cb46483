// The parts of the map that aren't roads: the land beneath them, and the names above.
import icons { Icon }
import ../county/courses { Point, hospital, school, yard }
import ../county/roads { Village }
import ../drawing/scenery

const river = "M565-10C590 60 545 130 562 190S608 280 600 350S655 440 690 487S735 520 760 540"
const lake = "M700 550C700 515 750 500 795 502S885 515 884 555S830 597 785 595S700 588 700 550Z"

pub view Land() {
  <g>
    for outline in scenery.contours { <path class="contour" d={outline}/> }
    <path
      class="field"
      d="M700 111l42-7 5 34-42 6ZM771 101l43-5 4 35-43 4ZM843 93l39-7 5 33-41 9Z"
    />
    <path
      class="field"
      d="M779 164l50-4 2 34-47-2ZM838 158l44-10-4 38-38 7ZM910 72l62-8 4 58-60-6Z"
    />
    <path class="river" d={river}/>
    <path class="lake" d={lake}/>
    <path class="pines" d={scenery.pines}/>
    <path class="roofs" d={scenery.roofs}/>
  </g>
}

table name_spot(village: Village) -> Point {
  :millbrook    => Point { x: 278, y: 292 }
  :tollgate     => Point { x: 712, y: 378 }
  :fox_run      => Point { x: 125, y: 412 }
  :highledge    => Point { x: 232, y: 218 }
  :barley_flats => Point { x: 795, y: 48 }
  :loon_lake    => Point { x: 792, y: 556 }
  :crow_hollow  => Point { x: 430, y: 505 }
}

pub view Names() {
  <g class="names">
    for village in Village.all {
      <text class="village" x={name_spot(village).x} y={name_spot(village).y}>{village.label}</text>
    }
    <Landmark at={yard} icon={icons.warehouse} label="Salt yard" offset={Point { x: 12, y: -24 }}/>
    <Landmark at={school} icon={icons.bus} label="School" offset={Point { x: -34, y: 36 }}/>
    <Landmark at={hospital} icon={icons.cross} label="Hospital" offset={Point { x: -50, y: 5 }}/>
  </g>
}

view Landmark(at: Point, icon: icons.Drawing, label: Str, offset: Point) {
  <g class="landmark" class.hospital={at == hospital} transform="translate({at.x} {at.y})">
    <rect x="-14" y="-14" width="28" height="28" rx="7"/>
    <g transform="translate(-9 -9)"><Icon name={icon} width="18" height="18"/></g>
    <text x={offset.x} y={offset.y}>{label}</text>
  </g>
}
