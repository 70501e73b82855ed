fn measures(text: Str) -> List<Int> { [usual(text), with_accents(text), worst_case(text)] }

expect measures("Ann") == [3, 3, 3]
expect measures("李") == [2, 2, 2]
expect measures("Ж") == [1, 1, 2]
expect measures("e\u{301}") == [1, 2, 3]
