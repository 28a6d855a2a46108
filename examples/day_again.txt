Shift ends:      13:00:00
Now:             09:50:00
Main pulses:     5 of 6 fit
Standby pulses:  2 of 4 fit

Already fired
Start     End       List    Pulse      Broke
09:25:00  09:25:08  main    reference  -
09:44:00  09:44:04  failed  scan 1     toroidal field: recovery

In the shift
Start     End       List     Pulse              Held back by
09:50:00  09:50:02  standby  beam conditioning  -
10:04:04  10:04:14  main     scan 1             toroidal field: recovery
10:24:14  10:24:24  main     scan 2             toroidal field: recovery
11:15:00  11:15:03  standby  coil check         leak check: hall access until 11:00:00, then 15m clearance
11:24:24  11:24:34  main     scan 3             neutral beam: limit of 250 in 1h
11:44:34  11:44:46  main     high field         toroidal field: recovery
12:24:34  12:25:04  main     long pulse         neutral beam: limit of 250 in 1h

Only with overtime
Start     End       List  Pulse   Held back by
13:25:04  13:25:34  main  repeat  neutral beam: limit of 250 in 1h

Standby pulses with no room
calibration
stress test
