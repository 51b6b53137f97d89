import ./bucket { max_count }

expect median([9, 1, 5]) == 5
expect median([-9, 4, -5]) == -5
expect median([9, 0, -5]) == 0

// With an even number of rows, the estimate is one that more than half of them reach.
expect median([9, 9, 0, 0]) == 0
expect median([-9, -9, 9, 9]) == 0
expect median([-9, -8, -7, 0]) == -7
expect median([9, 8, 7, 0]) == 7
expect median([8, 3]) == 3
expect median([-8, -3]) == -3
expect median([-8, 3]) == 0
expect median([max_count, max_count]) == max_count
