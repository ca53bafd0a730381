fn first_rule(text: Str) -> Rule { parse(text)[0] }

const any_mark = marks | only(symbols.no_mark)

test "a rule has context on both sides, and any mark may stand between two letters" {
  rule =
    first_rule("# The article\n\narticle: start [alif lam] sun -> \"al-\" prefix  # as in al-Din")
  expect rule.name == "article" and rule.line == 3
  expect rule.pattern[..5]
    == [only(symbols.start), any_mark, only(symbols.alif), any_mark, only(symbols.lam)]
  expect rule.pattern.size == 7 and rule.lead == 2 and rule.size == 3
  expect rule.capitalized == "al-" and rule.capital == :owes
}

test "letters may be written in Arabic, with direction marks around them" {
  expect first_rule("\u{feff}u: [\u{64f} \u{200f}و\u{200e}]->\"ū\"")
    == first_rule(`u: [damma waw] -> "ū"`)
}

test "classes can be named, listed in place and narrowed" {
  rule = first_rule("class weak = alif waw ya # \"sick\"\nw: [(weak lam except alif ya)] -> \"#\"")
  expect rule.pattern == [only(symbols.waw) | only(symbols.lam)] and rule.output == "#"
}

test capitalize {
  "sh"    => ("Sh", :takes)
  "ʿā"    => ("ʿĀ", :takes)
  "Allāh" => ("Allāh", :takes)
  "ʿ"     => ("ʿ", :leaves)
  ""      => ("", :leaves)
}

test "any letter that has a capital takes it, and anything else passes it on" {
  for code in 0..0x2200 {
    char = Char.of(u32(code)) else panic("it's a character")
    (first, output) = ("{char}", "{char}z")
    (capitalized, _) = capitalize(output)
    if unicode.upper(first) == unicode.lower(first) and not unicode.is_upper(char) {
      expect capitalized == "{char}Z"
    } else {
      expect capitalized.ends_with("z") and unicode.upper(capitalized) == unicode.upper(output)

      // Georgian doesn't start its words with capitals.
      capitals = capitalized.char_list().count(each => unicode.lower_char(each) != each)
      expect capitals == 1 or unicode.is_upper(char) or unicode.script(char) is :georgian
    }
  }
}

test "a bad line is refused, with its number and the reason" {
  (line, reason) = each(
    (`[ba] -> "b"`, "expected"),
    (`"b"`, "expected"),
    (`b: [ba] -> b`, "expected"),
    (`b: [ba] ->`, "quote"),
    (`b: [ba] -> "b`, "quote"),
    (`b: [ba] -> "b" suffix`, "only `prefix`"),
    (`b: ba -> "b"`, "pair of [ ]"),
    (`b: [] ba -> "b"`, "pair of [ ]"),
    (`b: ] ba [ -> "b"`, "pair of [ ]"),
    (`b: [ba] [ba] -> "b"`, "`[` isn't"),
    (`b: [bah] -> "b"`, "`bah` isn't"),
    (`b: [(ba ta] -> "b"`, "has no )"),
    (`b: [edge ba] -> "b"`, "can't be inside"),
    (`b: fatha [kasra] -> "b"`, "two marks"),
    (`b: [(ba fatha)] -> "b"`, "mix"),
    (`class none = ba except letter`, "empty"),
    (`class ba = ta`, "new class's name"),
    (`class sun = ta`, "new class's name"),
  )
  _ = parse("a: [fatha] -> \"a\"\n{line}") catch error {
    expect error.line == 2 and error.problem.contains(reason)
    return
  }

  panic("the line was accepted")
}
