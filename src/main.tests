// The tests in end_to_end/ run the real main, and the real Python, on a simulated machine.
import server/scenarios

// Runs the scene on a machine that has these files in the folder "house".
pub fn with_folder(setup: Str, logged: Files, scene: fn()) {
  scenarios.run(
    main,
    autostart: false,
    files: [
      ("house/cistern.json", setup),
      ("house/readings.csv", logged.readings),
      ("house/bookings.csv", logged.bookings),
      ("house/deliveries.csv", logged.deliveries),
      ("house/rain.csv", logged.rain),
    ],
    scene,
  )
}
