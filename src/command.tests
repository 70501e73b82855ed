expect tidy("  say \t hello   there ") == "say hello there"
expect tidy(each("say \u{1b}[2J", "say a\u{8}b", "say \u{202e}olleh")) is none
expect tidy([0xff, 0xfe]) is none

expect parse("SAY Trust Me") == :say("Trust Me")
expect parse(each("forward", "F", "push forwards")) == :choose(:forward)
expect parse(each("backward", "b", "Push back")) == :choose(:backward)
expect parse(each("hug", "h")) == :choose(:hug)
expect parse(each("promise f", "promise to push forward")) == :promise(:forward)
expect parse("whisper Bob you first") == :whisper("Bob", "you first")
expect parse("start") == :start(none) and parse("start 5") == :start(5)
expect move_in("don't hug, push backward!") == :backward and move_in("hello") is none
expect parse(each("start again", "promise", "promise the moon", "whisper Bob")) is none
expect parse(each("push", "forward march", "say", "hello", "quit pushing")) is none

expect parse_name(each("Maureen", "Zoë", "O'Hara", "Mary-Jane", "R2D2", "Abcdefghijklmnop"))
  is not none

expect parse_name(each("राम", "முருகன்", "สมศักดิ์", "Ọ̀ṣun")) is not none
expect parse_name(each("", "Big Ron", "Ann:", "7", "-", "Abcdefghijklmnopq", "Ann\u{3164}")) is none
expect is_same_name("ZOË", "zoë")
