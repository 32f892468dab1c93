expect money_text(3120.00, :pounds) == "£3,120"
expect money_text(62.05, :euros) == "€62.05"
expect [0, 7, 1645].map(points_text) == ["0.0", "0.7", "164.5"]
expect moment_text(1450, 2) == "00:10"
expect moment_text(1450, 1) == "00:10 (day 2)"
