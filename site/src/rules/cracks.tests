test strained_minutes {
  [20]                     => 0
  [20, 25, 30, 35]         => 0
  [20, 26, 32, 36]         => 2
  [20, 26, 31, 36, 41, 46] => 5
  [20, 40, 44, 48]         => 1
  [590, 599, 608, 617]     => 2
  [594, 600, 606]          => 1
  [650, 590, 596]          => 1
}
