// Where the county's roads run, on a map that's 1000 units wide and 660 high.
import ./roads { Road }

pub const units_per_mile = 80

pub data Point { x: Int, y: Int }

pub const yard = Point { x: 352, y: 228 }
pub const hospital = Point { x: 472, y: 432 }
pub const school = Point { x: 760, y: 150 }

// The hospital is approached from the west end of Main Street, and the east end of Route 9 East.
pub type Approach = west | east

pub fn Approach.end(self) -> Point {
  end = match self {
    :west => course(:main_street).first()
    :east => course(:route_9_east).last()
  }

  end else panic("a road has two ends")
}

// A road's junctions, in order. Two roads meet wherever they have the same point.
pub fn course(road: Road) -> List<Point> {
  written_course(road).words().list().map(word => read_point(word) else panic("a point is x,y"))
}

fn read_point(text: Str) -> Point? {
  (x, some(y)) = text.cut(',') else return none
  Point { x: try x.to_int(), y: try y.to_int() }
}

table written_course(road: Road) -> Str {
  :main_street      => "360,335 412,331 464,327 516,323"
  :hospital_drive   => "464,327 468,379 472,432"
  :route_9_west     => "20,350 105,335 195,345 280,340 360,335"
  :depot_street     => "352,228 356,283 360,335 364,387"
  :church_street    => "408,279 412,331 416,383"
  :court_street     => "464,327 460,275 456,222"
  :water_street     => "512,271 516,323 520,375"
  :north_street     => "352,228 404,220 456,222"
  :elm_street       => "356,283 408,279 460,275 512,271"
  :mill_street      => "364,387 416,383 468,379 520,375"
  :route_9_east     => "516,323 640,325 715,318"
  :turnpike         => "715,318 780,310 845,305 910,312 982,330"
  :commerce_way     => "715,318 725,268 776,258 842,255 900,262 910,312"
  :market_street    => "776,258 780,310 786,365"
  :outlet_drive     => "842,255 845,305 850,362"
  :freight_road     => "786,365 850,362 905,365 910,312"
  :fox_run_parkway  => "364,387 320,425 270,445 220,442 170,445 120,452"
  :hunt_club_road   => "195,345 205,395 220,442 223,490 225,538 225,590"
  :vixen_lane       => "270,445 276,490 275,535 268,582 225,590 175,592"
  :badger_lane      => "170,445 171,492 173,541 175,592"
  :heron_way        => "276,490 223,490 171,492 115,500"
  :otter_way        => "275,535 225,538 173,541 120,550"
  :briar_loop       => "120,452 115,500 120,550 135,590 175,592"
  :kit_court        => "115,500 62,510"
  :ledge_road       => "352,228 300,195 262,150 200,135 150,105 85,95"
  :quarry_hill      => "195,345 175,280 130,235 145,175 200,135"
  :summit_road      => "262,150 280,95 240,55 180,55 150,105"
  :eagle_lane       => "145,175 90,160 85,95"
  :tower_road       => "85,95 48,48"
  :notch_road       => "280,95 350,80 410,105 440,160 456,222"
  :school_road      => "456,222 530,195 620,180 690,160 760,150"
  :creamery_road    => "760,150 830,145 900,130 965,140"
  :grange_road      => "752,88 760,150 772,205 776,258"
  :silo_road        => "690,160 678,100 690,45"
  :meadow_road      => "678,100 752,88 825,80 892,68"
  :fence_line_road  => "892,68 900,130 890,195 832,208 772,205"
  :barn_lane        => "825,80 830,145"
  :lake_road        => "786,365 778,420 790,472"
  :north_shore_road => "790,472 855,482 908,515 912,570"
  :south_shore_road => "912,570 860,612 790,622 720,612 668,570"
  :inlet_road       => "668,570 672,515 725,478 790,472"
  :pine_point       => "855,482 868,432"
  :camp_road        => "908,515 948,472 960,415"
  :hollow_road      => "520,375 545,435 535,495 495,540 440,560"
  :gully_road       => "495,540 520,592 475,625 425,612 440,560"
  :sawmill_road     => "535,495 595,545 668,570"
  :back_road        => "440,560 385,535 330,545 275,535"
}
