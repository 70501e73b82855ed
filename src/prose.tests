expect [list(["A"]), list(["A", "B"]), list(["A", "B", "C"])] == ["A", "A and B", "A, B and C"]
expect [bags(0), bags(1), bags(10), bags(11)] == ["no bags", "one bag", "ten bags", "11 bags"]

expect List.filled_by(8, n => count(n + 2, "x")).join(" ")
  == "two xs three xs four xs five xs six xs seven xs eight xs nine xs"

expect [signed(-2), signed(0), signed(2)] == ["-2", "0", "+2"]
