import ./tab { riff }

expect Edition.first(riff([5, 5, 7])).bar_ids == [0, 1, 2]
expect are_distinct([3, 0, 1]) and not are_distinct([3, 0, 3])
