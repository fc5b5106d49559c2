expect [5, 1680, 1681].map(time_rounded_up) == ["0.1 s", "16.8 s", "16.9 s"]
expect [1700, 1709, 1710].map(time_rounded_down) == ["17.0 s", "17.0 s", "17.1 s"]
expect [0, 1, 100, 101].map(countdown) == ["0 s", "1 s", "1 s", "2 s"]
