Handback at 00:52:00, with 1h 8min to spare (due by 02:00:00)

Kept back
  train Tamper: outside section 1 from 00:05:00 to 00:35:00, for train Ballast

Trains
  train Ballast: enters at 00:00:00, leaves at 00:35:00
  train Tamper: enters at 00:35:00, leaves at 00:52:00
    waits 30min for section 1
      00:05:00 to 00:34:00: kept back for train Ballast
      00:34:00 to 00:35:00: train Ballast holds section 1
