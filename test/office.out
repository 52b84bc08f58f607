      time  battery   flywheel  event    target     details
0:00:37.07      69%    -64 rpm  picture  bookshelf  shot at 0:00:35.07, within 0.001°
0:01:02.00      74%   -162 rpm  picture  door       shot at 0:01:00.00, within 0.093°
0:01:02.00      74%   -162 rpm  LOST     clock      0:01:00.00 to 0:01:10.00: no time to turn and shoot
0:01:50.00      57%    261 rpm  picture  poster     shot at 0:01:30.00, within 0.242°
0:01:50.00      57%    261 rpm  LOST     plant      0:02:00.00 to 0:03:00.00: would use the reserve (needs 68.885 J, 38.648 to spare)
0:04:02.00      96%   -162 rpm  picture  door       shot at 0:04:00.00, within 0.093°
0:05:10.00      85%    229 rpm  LOST     keyhole    0:05:00.00 to 0:06:00.00: strayed out of tolerance (0.159° off)
0:06:20.50      98%    180 rpm  picture  cat        shot at 0:06:20.00, within 0.079°
0:06:54.15      69%     99 rpm  picture  window     shot at 0:06:24.15, within 0.360°
0:07:03.48      68%   -162 rpm  picture  door       shot at 0:07:01.48, within 0.039°

7 pictures taken, 3 opportunities lost
  1: strayed out of tolerance
  1: no time to turn and shoot
  1: would use the reserve
At 0:10:00.00 the battery is at 100% and the flywheel at 0 rpm.
