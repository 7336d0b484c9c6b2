 0:00.0     0 m  begin      Warm-up
 0:00.0     0 m  spoken     "Easy jog" until 0:01.5, on time (line 8)
 1:30.0   228 m  spoken     "Check the tether" until 1:32.0, on time (line 9)
 3:00.0   465 m  spoken     "Check the tether" until 3:02.0, on time (line 9)
 4:16.4   680 m  quiet      Mill Road, until 4:55.0
 4:30.0   690 m  dropped    "Check the tether" didn't fit before its window closed at 4:42.0, held up by quiet stretch "Mill Road" (line 9)
 5:00.0   750 m  begin      Intervals, round 1 of 2
 5:00.0   750 m  spoken     "Interval 1, go hard" until 5:02.5, on time (line 14)
 5:49.0   946 m  spoken     "Tall and relaxed" until 5:52.0, on time (line 15)
 6:02.5  1000 m  spoken     "Another kilometre done" until 6:04.5, on time (line 5)
 6:15.0  1050 m  spoken     "One hundred to go" until 6:17.5, on time (line 16)
 6:38.0  1142 m  cancelled  "Tall and relaxed" didn't fit before its block ended at 6:40.0 (line 15)
 6:40.0  1150 m  spoken     "Ease off" until 6:41.5, on time (line 18)
 7:40.0  1290 m  begin      Intervals, round 2 of 2
 7:40.0  1290 m  spoken     "Interval 2, go hard" until 7:42.5, on time (line 14)
 8:29.0  1482 m  spoken     "Tall and relaxed" until 8:32.0, on time (line 15)
 8:48.8  1560 m  quiet      Footbridge, until 9:01.6
 9:01.6  1610 m  shortened  "Hundred" until 9:02.6, 5.1 s late: "One hundred to go" didn't fit before its window closed at 9:02.8, held up by quiet stretch "Footbridge" (line 16)
 9:18.0  1674 m  cancelled  "Tall and relaxed" didn't fit before its block ended at 9:22.0, held up by "Ease off" at priority 8 (line 15)
 9:22.0  1690 m  spoken     "Ease off" until 9:23.5, on time (line 18)
10:22.0  1820 m  begin      Cool-down
10:22.0  1820 m  spoken     "Ease off to a walk" until 10:25.0, on time (line 22)
11:09.2  2000 m  spoken     "Another kilometre done" until 11:11.2, on time (line 5)
11:22.0  2049 m  end        The workout is complete
11:22.0  2049 m  spoken     "Well run, both of you" until 11:25.0, on time (line 23)

18 prompts: 14 spoken, 1 shortened, 1 dropped, 2 cancelled.
