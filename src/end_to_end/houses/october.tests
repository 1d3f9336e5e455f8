// A house with the shortest log that will do, for tests that choose its coming season and tanker.
import server/scenarios { CommandResult, run_command }
import /src/logbook { Files }
import /src/main { with_folder }

pub type Depth = Decimal(1)

// A tank of 100 L a centimeter on 5 October 2026, whose log shows 100 L a guest and a loss of 40.
// Each of `stays` is a row of bookings.csv, and each of `storms` a row of rain.csv.
pub data October {
  reserve: Int,
  depth_cm: Depth,
  full_cm: Int = 200,
  weekdays: Text = `"tue"`,
  load: Int = 10_000,
  stays: List<Text>,
  storms: List<Text> = [],
  arranged: Text = "",
  settings: List<Text> = [],  // the tanker's other fields
}

pub fn with_october(house: October, check: fn(CommandResult)) {
  others = house.settings.map(setting => ", {setting}").join("")
  setup = """
    \{"shape": \{"box": \{"length_cm": 400, "width_cm": 250, "depth_cm": {house.full_cm}}},
     "roof_m2": 125, "runoff_percent": 80, "reserve_liters": {house.reserve},
     "tanker": \{"load_liters": {house.load}, "weekdays": [{house.weekdays}]{others}}}
    """
  depths = """
    date,depth_cm
    2026-10-02,{house.depth_cm + 13.2}
    2026-10-03,{house.depth_cm + 12.8}
    2026-10-04,{house.depth_cm + 8.4}
    2026-10-05,{house.depth_cm}
    """
  past_stays = "arrive,depart,guests\n2026-10-03,2026-10-05,4\n2026-10-04,2026-10-05,4\n"
  dry_years = "date,mm\n2024-01-01,0\n2024-12-31,0\n2025-12-31,0\n2026-10-04,0\n"
  files = Files {
    readings: depths,
    bookings: past_stays + house.stays.join("\n"),
    deliveries: "date,liters\n{house.arranged}",
    rain: dry_years + house.storms.join("\n"),
  }

  with_folder(setup, files, () => check(run_command("house --today 2026-10-05")))
}

pub fn price(per_load: Str, per_m3: Str) -> Text {
  "\"price\": \{\"euros_per_load\": {per_load}, \"euros_per_m3\": {per_m3}}"
}

pub fn part_loads(least: Str, step: Str) -> Text {
  "\"part_loads\": \{\"least_liters\": {least}, \"step_liters\": {step}}"
}

// Two whole loads keep this house's reserve.
pub fn well_supplied(settings: [Text]) -> October {
  October {
    reserve: 3000,
    depth_cm: 90,
    stays: ["2026-10-05,2026-10-12,4", "2026-10-12,2026-10-25,14"],
    storms: ["2024-10-10,60"],
    settings,
  }
}

// That house's orders, at 420 euros a load and 8.15 a cubic meter.
pub const two_priced_loads = """
  Deliveries to order
    date            loads  liters  least room   euros
    Tue 2026-10-06      1  10,000      11,440  501.50
    Tue 2026-10-20      1  10,000      12,400  501.50
    In all: 2 loads, 20,000 L, 1,003.00 euros.

  Replays
  """
