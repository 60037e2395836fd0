expect [0, 50_000, 50_001, 54_000].map(time => old_bridge_time(time)) == [0, 50_000, -3_999, 0]
expect [0, 52_799, 52_800, 54_000].map(time => cord_time(time)) == [0, 52_799, -1_200, 0]
