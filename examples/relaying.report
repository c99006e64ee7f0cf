Handback at 05:39:36, 9min 36s late (due by 05:30:00)

Overruns
  train Tamper: leaves at 05:39:36, 9min 36s late

Abandoned
  crew Drains: at 04:15:00, with its work unfinished

Sites
  crew Rerail: sections 13-14, opens at 23:50:00, on track at 00:16:00, closes at 05:11:00
    waits 26min for sections 13-14
      23:50:00 to 00:14:12: train Ballast holds section 14
      00:14:12 to 00:16:00: train Ballast holds section 13
  crew Drains: section 15, opens at 00:30:00, on track at 00:30:00, closes at 04:35:00

Trains
  train Ballast: enters at 23:30:00, leaves at 00:21:36
  train Tamper: enters at 04:30:00, leaves at 05:39:36
    waits 1min 38s for section 15
      04:33:22 to 04:35:00: crew Drains holds section 15
    waits 33min 23s for section 14
      04:37:37 to 05:11:00: crew Rerail holds section 14
