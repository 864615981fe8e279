# The rule comes first. It may have max_per_room, max_per_rack and max_per_machine, in that order.
copies 3 max_per_room 2 max_per_rack 1

# Then there's a line for each disk, in any order. It may end with "failed", "full" or both.
room 1 rack 11 machine 111 disk 1 weight 4000
room 1 rack 11 machine 111 disk 2 weight 4000
room 1 rack 11 machine 112 disk 3 weight 8000
room 1 rack 12 machine 121 disk 4 weight 8000
room 1 rack 12 machine 122 disk 5 weight 8000
room 2 rack 21 machine 211 disk 6 weight 4000
room 2 rack 21 machine 211 disk 7 weight 4000
room 2 rack 21 machine 212 disk 8 weight 8000
room 2 rack 22 machine 221 disk 9 weight 16000
