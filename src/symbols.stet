// The alphabet that names and rules are made of.
//
// A name is a list of symbols in which letters and marks take turns, so each even position has a
// letter (or a separator), and the next one has its mark. There are fewer than 64 symbols, so a set
// of them is one word, and marks are below 16, so a mark can index a 16-byte table.

pub type Symbol = u8 where it < 64

// Bit n is set if the set has symbol n.
pub type SymbolSet = u64

pub const fatha: Symbol = 0
pub const kasra: Symbol = 1
pub const damma: Symbol = 2
pub const sukun: Symbol = 3
pub const fathatan: Symbol = 4
pub const dagger_alif: Symbol = 7

// A doubled letter appears twice. The first has this mark, and the second has the vowel.
pub const shadda: Symbol = 8

// The mark of a letter that should have had one. It stands for any of `possible_vowels`.
pub const missing: Symbol = 9

// The mark of a separator, or of a place outside the name.
pub const no_mark: Symbol = 10

// Every place before a name holds `start`, and every place after it holds `end`.
pub const start: Symbol = 16
pub const end: Symbol = 17
pub const space: Symbol = 18
pub const hyphen: Symbol = 19
pub const comma: Symbol = 20

// The sun letters come first, so that a vector can find them with two comparisons.
pub const first_letter: Symbol = 21
pub const first_moon_letter: Symbol = 35

pub const lam = named("lam") else panic("lam is in the table")
pub const waw = named("waw") else panic("waw is in the table")
pub const ya = named("ya") else panic("ya is in the table")
pub const alif = named("alif") else panic("alif is in the table")
pub const alif_madda = named("alif_madda") else panic("alif_madda is in the table")
pub const alif_maqsura = named("alif_maqsura") else panic("alif_maqsura is in the table")
pub const ta_marbuta = named("ta_marbuta") else panic("ta_marbuta is in the table")

pub const possible_vowels: [Symbol; 4] = [fatha, kasra, damma, sukun]

// Each word is a symbol's name in a rule, and then the characters that are read as that symbol.
const mark_words = """
  fatha:\u{64e} kasra:\u{650} damma:\u{64f} sukun:\u{652} fathatan:\u{64b} kasratan:\u{64d}
  dammatan:\u{64c} dagger_alif:\u{670} shadda:\u{651}
  """

const edge_words = "start: end: space: hyphen:-\u{2010} comma:,\u{60c}"

const letter_words = """
  ta:ت tha:ث dal:د dhal:ذ ra:ر zay:ز sin:س shin:ش sad:ص dad:ض tta:ط zza:ظ lam:ل nun:ن
  ba:ب jim:ج hha:ح kha:خ ayn:ع ghayn:غ fa:ف qaf:ق kaf:ك mim:م ha:ه waw:و ya:ي
  alif:اٱ alif_madda:آ alif_maqsura:ى ta_marbuta:ة
  hamza:ء alif_hamza:أ alif_hamza_below:إ waw_hamza:ؤ ya_hamza:ئ
  pe:پ che:چ zhe:ژ ve:ڤ gaf:گ
  """

data NamedSymbol { symbol: Symbol, name: Text, chars: List<Char> }

fn named_from(first: Symbol, words: Str) -> List<NamedSymbol> {
  var found = List<NamedSymbol>()
  for word in words.words() {
    (name, chars) = word.cut(':')
    symbol = u8(first + found.size)
    found.push(NamedSymbol { symbol, name, chars: (chars else "").char_list() })
  }

  found
}

const named_symbols: List<NamedSymbol> = named_from(fatha, mark_words)
  + named_from(start, edge_words)
  + named_from(first_letter, letter_words)

const by_char: Map<Char, Symbol> =
  Map.of_pairs(named_symbols.flat_map(each => each.chars.map(char => (char, each.symbol))))

pub fn named(name: Str) -> Symbol? { named_symbols.first_where(each => each.name == name)?.symbol }

pub fn of_char(char: Char) -> Symbol? { by_char.get(char) }

// Returns what a rule calls the symbol. Rules can't name `missing` or `no_mark`.
pub fn name_of(symbol: Symbol) -> Text {
  named_symbols.first_where(each => each.symbol == symbol)?.name else panic("the symbol has a name")
}

const first_chars: List<Char?> = List.filled_by(64, symbol => {
  copy try named_symbols.first_where(each => each.symbol == symbol)?.chars.first()
})

pub inline fn char_of(letter: Symbol) -> Char { first_chars[letter] else panic("it's a letter") }

pub inline fn is_mark(symbol: u8) -> Bool { symbol < start }
pub inline fn is_letter(symbol: u8) -> Bool { symbol >= first_letter }
pub inline fn is_sun_letter(symbol: u8) -> Bool { is_letter(symbol) & (symbol < first_moon_letter) }

// Returns the symbol at any position, inside the name or not.
pub fn symbol_at(name: [Symbol], at: Int) -> Symbol {
  claim result == symbol_in(name, at)

  if 0 <= at < name.size { return name[at] }
  if at % 2 != 0 { no_mark } else if at < 0 { start } else { end }
}

// The same, for claims.
pub spec fn symbol_in(name: [u8], at: Int) -> u8 {
  if 0 <= at < name.size { return name[at] }
  if at % 2 != 0 { no_mark } else if at < 0 { start } else { end }
}

pub fn only(symbol: Symbol) -> SymbolSet { u64(1) << symbol }

pub fn has(set: SymbolSet, symbol: Symbol) -> Bool {
  claim result == (((set >> symbol) & 1) == 1)

  (set & only(symbol)) != 0
}

pub fn set_where(test: fn(Symbol) -> Bool) -> SymbolSet {
  var set: SymbolSet = 0
  for each in named_symbols {
    if test(each.symbol) { set |= only(each.symbol) }
  }

  set
}

expect [named("fatha"), named("kasra"), named("damma"), named("sukun")] == [0, 1, 2, 3]
expect named("fathatan") == fathatan and named("kasratan") == 5 and named("dammatan") == 6
expect named("dagger_alif") == dagger_alif and named("shadda") == shadda
expect named("space") == space and named("hyphen") == hyphen and named("comma") == comma
expect named("ba") == first_moon_letter
