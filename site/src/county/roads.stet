// The made-up roads of Tamarack County. Each village is strong in something different, so that no
// policy suits them all.

pub table Village | label: Str     | character: Str {
  millbrook       | "Millbrook"    | "County seat"
  tollgate        | "Tollgate"     | "Highway strip"
  fox_run         | "Fox Run"      | "Subdivision"
  highledge       | "Highledge"    | "Up on the ridge"
  barley_flats    | "Barley Flats" | "Farms and the school"
  loon_lake       | "Loon Lake"    | "Cottages"
  crow_hollow     | "Crow Hollow"  | "Steep back roads"
}

// Each figure is for every stretch of the road: vehicles a day, school bus routes, homes, and the
// grade in percent.
pub table Road | label: Str | village: Village | vehicles: Int | buses: Int | homes: Int
    | grade: Int {
  main_street      | "Main Street"      | :millbrook    | 9000  | 2 | 14 | 1
  hospital_drive   | "Hospital Drive"   | :millbrook    | 2600  | 0 | 8  | 2
  route_9_west     | "Route 9 West"     | :millbrook    | 6500  | 1 | 2  | 2
  depot_street     | "Depot Street"     | :millbrook    | 2200  | 1 | 18 | 1
  church_street    | "Church Street"    | :millbrook    | 900   | 0 | 26 | 1
  court_street     | "Court Street"     | :millbrook    | 2800  | 3 | 16 | 2
  water_street     | "Water Street"     | :millbrook    | 1100  | 1 | 20 | 3
  north_street     | "North Street"     | :millbrook    | 1200  | 1 | 22 | 2
  elm_street       | "Elm Street"       | :millbrook    | 700   | 0 | 28 | 1
  mill_street      | "Mill Street"      | :millbrook    | 1400  | 1 | 20 | 1
  route_9_east     | "Route 9 East"     | :tollgate     | 11000 | 1 | 1  | 1
  turnpike         | "Turnpike"         | :tollgate     | 14000 | 0 | 16 | 1
  commerce_way     | "Commerce Way"     | :tollgate     | 5200  | 0 | 7  | 0
  market_street    | "Market Street"    | :tollgate     | 6000  | 1 | 14 | 1
  outlet_drive     | "Outlet Drive"     | :tollgate     | 7500  | 0 | 4  | 0
  freight_road     | "Freight Road"     | :tollgate     | 4200  | 0 | 5  | 0
  fox_run_parkway  | "Fox Run Parkway"  | :fox_run      | 1500  | 1 | 30 | 1
  hunt_club_road   | "Hunt Club Road"   | :fox_run      | 600   | 0 | 44 | 1
  vixen_lane       | "Vixen Lane"       | :fox_run      | 250   | 0 | 52 | 1
  badger_lane      | "Badger Lane"      | :fox_run      | 200   | 0 | 58 | 0
  heron_way        | "Heron Way"        | :fox_run      | 220   | 0 | 60 | 0
  otter_way        | "Otter Way"        | :fox_run      | 180   | 0 | 56 | 0
  briar_loop       | "Briar Loop"       | :fox_run      | 150   | 0 | 46 | 2
  kit_court        | "Kit Court"        | :fox_run      | 60    | 0 | 34 | 1
  ledge_road       | "Ledge Road"       | :highledge    | 600   | 1 | 7  | 10
  quarry_hill      | "Quarry Hill"      | :highledge    | 300   | 0 | 5  | 12
  summit_road      | "Summit Road"      | :highledge    | 150   | 0 | 9  | 11
  eagle_lane       | "Eagle Lane"       | :highledge    | 80    | 0 | 8  | 9
  tower_road       | "Tower Road"       | :highledge    | 20    | 0 | 3  | 14
  notch_road       | "Notch Road"       | :highledge    | 350   | 0 | 3  | 7
  school_road      | "School Road"      | :barley_flats | 1300  | 7 | 5  | 1
  creamery_road    | "Creamery Road"    | :barley_flats | 400   | 5 | 12 | 0
  grange_road      | "Grange Road"      | :barley_flats | 700   | 6 | 13 | 1
  silo_road        | "Silo Road"        | :barley_flats | 150   | 3 | 8  | 1
  meadow_road      | "Meadow Road"      | :barley_flats | 200   | 4 | 10 | 0
  fence_line_road  | "Fence Line Road"  | :barley_flats | 120   | 3 | 7  | 1
  barn_lane        | "Barn Lane"        | :barley_flats | 60    | 2 | 9  | 0
  lake_road        | "Lake Road"        | :loon_lake    | 900   | 1 | 6  | 3
  north_shore_road | "North Shore Road" | :loon_lake    | 350   | 0 | 20 | 2
  south_shore_road | "South Shore Road" | :loon_lake    | 200   | 0 | 15 | 1
  inlet_road       | "Inlet Road"       | :loon_lake    | 400   | 1 | 17 | 1
  pine_point       | "Pine Point"       | :loon_lake    | 40    | 0 | 8  | 4
  camp_road        | "Camp Road"        | :loon_lake    | 30    | 0 | 3  | 5
  hollow_road      | "Hollow Road"      | :crow_hollow  | 800   | 3 | 11 | 6
  gully_road       | "Gully Road"       | :crow_hollow  | 120   | 2 | 14 | 9
  sawmill_road     | "Sawmill Road"     | :crow_hollow  | 350   | 1 | 6  | 5
  back_road        | "Back Road"        | :crow_hollow  | 250   | 1 | 5  | 4
}

// These lead to the hospital's door from both sides of the river.
pub const hospital_access: List<Road> = [:hospital_drive, :main_street, :route_9_east]
