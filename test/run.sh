#!/bin/sh
# Runs the built program, $PROGRAM, with its own Python and the machine's date.
set -eu

cat > cistern.json <<'END'
{"shape": {"box": {"length_cm": 400, "width_cm": 250, "depth_cm": 300}},
 "roof_m2": 125, "reserve_liters": 3000, "tanker": {"load_liters": 10000, "weekdays": ["tue"]}}
END
printf '%s\n' date,depth_cm 2026-05-01,50 2026-05-02,49.6 2026-05-03,47.2 2026-05-04,42.8 > readings.csv
printf '%s\n' arrive,depart,guests 2026-05-02,2026-05-10,2 2026-05-03,2026-05-10,2 > bookings.csv
printf '%s\n' date,liters > deliveries.csv
printf '%s\n' date,mm 2025-01-01,0 2025-12-31,0 2026-05-03,0 > rain.csv

"$PROGRAM" . --today 2026-05-04 > out
grep -F 'Each guest uses 100 L a night.' out
grep -F 'The steady loss is 40 L a day.' out

echo 9999-01-01,10 >> readings.csv
code=0
"$PROGRAM" . 2> err || code=$?
[ "$code" = 2 ]
grep -F 'readings.csv: 9999-01-01 is after today' err
