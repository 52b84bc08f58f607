      time  battery   flywheel  event    target   details
0:20:10.00      94%   -162 rpm  picture  coast    shot at 0:20:00.00, within 0.159°
1:00:05.00      97%    -64 rpm  picture  sunset   shot at 1:00:00.00, within 0.042°
1:10:02.00      75%    269 rpm  LOST     harbor   1:10:00.00 to 1:12:00.00: strayed out of tolerance (5.016° off)
1:30:31.32      26%    147 rpm  picture  glacier  shot at 1:30:11.32, within 0.185°
1:50:10.00      94%   -162 rpm  picture  coast    shot at 1:50:00.00, within 0.159°
2:39:48.22      80%      8 rpm  LOST     aurora   2:40:00.00 to 2:45:00.00: would use the reserve (needs 186.775 J with 117.000 for the eclipse, 180.571 to spare)
3:20:10.00      94%   -162 rpm  picture  coast    shot at 3:20:00.00, within 0.159°
4:10:02.00      78%    106 rpm  picture  city     shot at 4:10:00.00, within 5.016°

6 pictures taken, 2 opportunities lost
  1: strayed out of tolerance
  1: would use the reserve
3 eclipses, with the battery down to 34% at 1:30:00.00
At 4:30:00.00 the battery is at 37% and the flywheel at 24 rpm.
