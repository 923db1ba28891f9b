== 07:00
Machine 1, prevacuum: start at 07:10 (another load follows), ready at 08:40
  tray 102 on shelf 1 at 0 mm
  tray 101 on shelf 0 at 0 mm
Machine 1, prevacuum: wait for more trays until 08:40 (a tray has waited long enough), tested and ready at 10:35
  tray 103 on shelf 1 at 0 mm
Machine 2, peroxide: wait for more trays until 08:15 (a tray has waited long enough), tested and ready at 09:32
  tray 104 on shelf 0 at 0 mm
LATE: tray 102, due at 08:00, ready at 08:40
LATE: tray 105, due at 15:00, is in no load: no machine runs its cycles
== 07:20
No new plan, so the last one stands
== 07:25
Machine 1, prevacuum: wait for more trays until 08:10 (a tray is due), tested and ready at 10:05
  tray 103 on shelf 1 at 0 mm
  tray 106 on shelf 1 at 300 mm
Machine 2, peroxide: wait for more trays until 08:15 (a tray has waited long enough), tested and ready at 09:32
  tray 104 on shelf 0 at 0 mm
LATE: tray 105, due at 15:00, is in no load: no machine runs its cycles
== 08:10
Machine 2: HOLD for tray 107, expected at 08:15
Machine 2, peroxide: start at 08:15 (it's full), tested and ready at 09:32
  tray 107 on shelf 0 at 0 mm (still expected)
Machine 2, peroxide: start at 09:02 (a tray has waited long enough), tested and ready at 10:19
  tray 104 on shelf 0 at 0 mm
== 08:15
Machine 2, peroxide: start at 08:15 (a tray has waited long enough), tested and ready at 09:32
  tray 104 on shelf 0 at 0 mm
LATE: tray 107, due at 09:45, is in no load: it's overdue
== 09:05
Machine 1, prevacuum: start at 09:05 (rush), ready at 10:35
  tray 108 on shelf 1 at 0 mm
