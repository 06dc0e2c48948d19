expect [0, 9_999, 10_000, -1, -1_500_000].map(left => kilojoules(left))
  == ["0.00", "0.00", "0.01", "-0.01", "-1.50"]

expect [9_005, 60_000, 222_067].map(time => clock(time)) == ["0:09.005", "1:00.000", "3:42.067"]
