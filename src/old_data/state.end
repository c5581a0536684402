
1413392191 4459 13 2 3829
