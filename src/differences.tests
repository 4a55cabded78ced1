test difference {
  0, 1, 8, 27, 64                        => 64
  1, 1, 8, 27, 64                        => 37
  2, 1, 8, 27, 64                        => 18
  3, 1, 8, 27, 64                        => 6
  1, 0, 0, -2_147_483_648, 2_147_483_647 => -1
}
