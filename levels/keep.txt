; The Keep. It has twenty rooms, nine small keys, a boss key and two switches.
#########################################
#@......#.......#...a...#.......#.......#
#.......#..a............A...1...)...b...#
#...............#.......#.......#.......#
#..a....#.......#.......#.......#.......#
####.#######A#######.#######v#######v####
#.......#.......#.......#.......#.......#
#...a...A.......(...2...#...a...........#
#.......#.......#.......[.......#.......#
####.#######.#######A#######.#######A####
#.......#.......#.......#.......#.......#
#.......>...a...]...a...A.......#...a...#
#.......#.......#.......#.......#.......#
####A#######^#######.#######A############
#.......#.......#.......#.......#.......#
#...a...................#.......B...*...#
#.......#.......#.......#.......#.......#
#########################################
