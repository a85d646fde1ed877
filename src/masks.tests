expect slots_between([0, 0, 0], [3, 3, 3]) == u64.max_value()
expect slots_between([1, 2, 3], [2, 2, 3]) == 0x0600_0000_0000_0000
expect slots_between([0, 2, 0], [3, 1, 3]) == 0
expect flipped(1, flip_for([-1, 5, -1])) == u64(1) << (3 + 16 * 3)
