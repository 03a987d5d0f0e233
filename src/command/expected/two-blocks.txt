North is up. The top left cell is centered on (0, 30).

Shortfall: where to fertilize
~ ~ ~ ~ ~ ~ ~
2 . . ~ ~ ~ ~
3 1 - ~ . . ~
5 2 - ~ 1 ? ~

  -  none: at least 150
  1  0 to 7.6
  2  7.6 to 15.2
  3  15.2 to 22.8
  4  22.8 to 30.4
  5  30.4 to 38
  ?  unsupported: too few samples nearby
  .  unsupported: outside the sampled area
  ~  outside the blocks

Estimate
~ ~ ~ ~ ~ ~ ~
3 . . ~ ~ ~ ~
2 3 5 ~ . . ~
1 3 5 ~ 4 ? ~

  1  112 to 123.8
  2  123.8 to 135.6
  3  135.6 to 147.4
  4  147.4 to 159.2
  5  159.2 to 171
  ?  unsupported: too few samples nearby
  .  unsupported: outside the sampled area
  ~  outside the blocks

Uncertainty: the square root of the variance
~ ~ ~ ~ ~ ~ ~
1 . . ~ ~ ~ ~
4 4 4 ~ . . ~
1 4 1 ~ 5 ? ~

  1  0 to 3.341
  2  3.341 to 6.681
  3  6.681 to 10.02
  4  10.02 to 13.36
  5  13.36 to 16.7
  ?  unsupported: too few samples nearby
  .  unsupported: outside the sampled area
  ~  outside the blocks
