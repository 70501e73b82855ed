expect [list(["A"]), list(["A", "B"]), list(["A", "B", "C"])] == ["A", "A and B", "A, B and C"]
expect [bags(0), bags(1), bags(10), bags(11)] == ["no bags", "one bag", "ten bags", "11 bags"]

expect List.filled_by(8, n => count(n + 2, "x")).join(" ")
  == "two xs three xs four xs five xs six xs seven xs eight xs nine xs"

expect [signed(-2), signed(0), signed(2)] == ["-2", "0", "+2"]
expect paragraph("{"a".repeat(67)} b c", "1. ") == "\n1. {"a".repeat(67)} b\n   c"

expect speech("<Ann>", "a".repeat(66)) == "<Ann> {"a".repeat(66)}"
expect speech("<Ann>", "{"a".repeat(65)} b cd") == "<Ann>\n  | {"a".repeat(65)} b\n  | cd"
expect speech("<Ann>", "a".repeat(70)) == "<Ann>\n  | {"a".repeat(68)}\n  | aa"
