; The Cloister. It has drops and gates, but no mistake is final.
#################
#@....>.....#..c#
#.....#..2..]...#
#..1..#.....#...#
###^#####v####v##
#.....#.........#
#..b..B....b....#
#.....#.........#
###)#######[#####
#.........#.#
#.#######C#.#
#.#     #*#.#
#.#########.#
#...........#
#############
