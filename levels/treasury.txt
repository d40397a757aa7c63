; The Treasury. Its keys can be taken in so many ways that the usual budget runs out.
; Pick some up, and the lamp makes up its mind.
#####################
#a...a...a...a...a..#
#...................#
#..a...a..@..a...a..#
#...................#
#a...a...a...a...a..#
#A#########v#######A#
#A#       #.#     #.#
#A###################
#AAAAAAAAAAA.*#
###############
