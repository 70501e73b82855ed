expect [list(["A"]), list(["A", "B"]), list(["A", "B", "C"])] == ["A", "A and B", "A, B and C"]
expect [bags(0), bags(1), bags(10), bags(11)] == ["no bags", "one bag", "ten bags", "11 bags"]
expect [signed(-2), signed(0), signed(2)] == ["-2", "0", "+2"]
expect paragraph("{"a".repeat(67)} b c", "1. ") == "\n1. {"a".repeat(67)} b\n   c"
