; The Sunken Crypt. Every door has its key, so it looks fair. Is it?
###################
#@..#.....#...#..b#
#...A.....A...)...#
#.a.#a....#.1.#...#
##A####v####^###v##
#...#.....#.......#
#.a.#.....(.......#
#...#.....#.......#
#######B###########
    #..*..#
    #######
