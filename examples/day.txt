Shift ends:      13:00:00
Main pulses:     6 of 7 fit
Standby pulses:  3 of 4 fit

In the shift
Start     End       List     Pulse              Held back by
09:00:00  09:00:08  main     reference          -
09:00:08  09:00:10  standby  beam conditioning  another pulse
09:20:08  09:20:18  main     scan 1             toroidal field: recovery
09:40:18  09:40:28  main     scan 2             toroidal field: recovery
10:00:28  10:00:31  standby  coil check         toroidal field: recovery
10:08:31  10:08:51  standby  calibration        toroidal field: recovery
11:15:00  11:15:10  main     scan 3             leak check: hall access until 11:00:00, then 15m clearance
11:35:10  11:35:22  main     high field         toroidal field: recovery
12:15:10  12:15:40  main     long pulse         neutral beam: limit of 250 in 1h

Only with overtime
Start     End       List  Pulse   Held back by
13:15:40  13:16:10  main  repeat  neutral beam: limit of 250 in 1h

Standby pulses with no room
stress test
