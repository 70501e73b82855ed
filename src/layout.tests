expect paragraph("{"a".repeat(67)} b c", "1. ") == "\n1. {"a".repeat(67)} b\n   c"

expect sentence("{"a".repeat(78)} b") == "{"a".repeat(78)} b"
expect sentence("{"Ж".repeat(78)} b") == "{"Ж".repeat(78)} b"
expect sentence("{"李".repeat(38)} b c", "  ") == "  {"李".repeat(38)} b\n  c"

// A paragraph takes an accent to need no room, and a sentence doesn't.
expect paragraph("{"e\u{301}".repeat(70)} b") == "\n{"e\u{301}".repeat(70)} b"
expect sentence("{"e\u{301}".repeat(39)} b c") == "{"e\u{301}".repeat(39)} b\nc"
