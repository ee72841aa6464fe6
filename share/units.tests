expect [0, 12_500, -300].map(naira) == ["₦0", "₦12,500", "−₦300"]

expect [0, 29, 90, 59_940, 75_000].map(energy)
  == ["0 Wh", "under 1 Wh", "2 Wh", "999 Wh", "1.25 kWh"]
