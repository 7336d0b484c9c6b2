time,distance
2:00,480
7:00,1380
