// The fixtures' house on 1 June 2026. Its files are written out, for tests that alter them.
import /src/fixtures { house_json }
import /src/logbook { Files }
import /src/main { with_folder }

// Five weeks with 0, 2, 4, 3 and 6 guests, at 100 liters each and a loss of 40 a day. Another 2,100
// liters leak out in the fourth.
pub const readings = """
  date,depth_cm
  2026-04-27,200
  2026-05-04,197.2
  2026-05-11,180.4
  2026-05-18,149.6
  2026-05-25,104.8
  2026-06-01,60
  """

pub const bookings = """
  arrive,depart,guests
  2026-05-04,2026-05-11,2
  2026-05-11,2026-05-18,4
  2026-05-18,2026-05-25,3
  2026-05-25,2026-06-01,6
  2026-06-01,2026-06-11,8
  """

pub const rain = "date,mm\n2024-01-01,0\n2024-12-31,0\n2025-06-03,50\n2026-06-01,0\n"
pub const command = "house --today 2026-06-01"
pub const mended_command = "{command} --leak-mended"

pub fn with_june(scene: fn()) {
  with_folder(house_json, Files { readings, bookings, deliveries: "date,liters\n", rain }, scene)
}
