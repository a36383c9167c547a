expect every_list([7, 8]) == [[], [7], [8], [7, 8], [8, 7]]

// There are n! / (n - k)! lists of k identifiers out of n.
expect Set.of(every_list([0, 1, 2, 3, 4])).size == 1 + 5 + 20 + 60 + 120 + 120
expect Set.of(every_list([0, 1, 2, 3, 4, 5])).size == 1 + 6 + 30 + 120 + 360 + 720 + 720
