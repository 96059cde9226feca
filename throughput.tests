expect measure(500, 250_000) == 2_000
expect measure(0, 5_000_000) == 1
expect measure(Int.max_value(), 1) == Int.max_value()

expect transfer_micros(0, 7) == 0
expect transfer_micros(1_000, 2_000) == 500_000
expect transfer_micros(1, 3) == 333_334
expect transfer_micros(Int.max_value(), 1) == i128(Int.max_value()) * 1_000_000

expect bytes_in(1.5s, 1_001) == 1_501

expect Duration.checked_from_micros(longest_micros) is not none
expect Duration.checked_from_micros(longest_micros + 1) is none
