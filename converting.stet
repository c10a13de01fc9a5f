// Writes and reads decimal digits. A text is ASCII, with the highest digit first. What lines add
// is in converting_lines.stet.

part of hugemul

// Why a text isn't a number: it's `:empty`, or `:not_digit(at)` gives its first bad byte, from 0.
pub type BadText = decimal.BadText

// A converter's refusal of a number that has more digits than it reads, or than the output has room
// for.
pub type TooLong = too_long

pub TooLong is Shown {
  fn text(self) -> Text {
    "the text has too many digits for the converter or its output"
  }
}

// Returns how many digits a number of this many words can have, or very rarely one more.
pub fn room_for_digits(words: Size) -> Int { decimal.room_for_digits(words) }

// Returns how many words a number of this many digits can have, or very rarely one more.
pub fn room_for_words(digits: Size) -> Size { decimal.room_for_words(digits) }

// Returns a number's digits, with no zeros in front, using several threads if it's long. Besides
// the result, it allocates no more than a Converter for its size keeps and needs as scratch.
pub fn to_decimal(words: [u64]) -> Text {
  require words.size <= max_factor_words

  (rows, count) = decimal_limbs(words)
  var digits = List.filled(decimal.digits_in(rows, count), u8(0))
  decimal.store_digits(rows, count, edit digits)
  digits.into_text() else panic("digits are ASCII")
}

// Returns the number that a text spells, with no zero words on top. It uses threads and memory as
// `to_decimal` does.
pub fn from_decimal(text: [u8]) -> List<u64> fails BadText {
  require text.size <= room_for_digits(max_factor_words)

  claim succeeds == is_number(text)
  claim (fails :empty) == text.is_empty()
  claim if fails :not_digit(at) { is_first_bad_byte(text, at) }

  digits = decimal.significant_digits(text)
  groups = decimal.groups_in_digits(digits.size)
  (rows, count) = convert_once(:binary, groups, (powers, edit scratch) => {
    decimal.convert_digits<any_threads>(digits, powers, edit scratch)
  })

  words_of(rows, count)
}

// Returns what `convert_once` does, for a number that's to be written.
fn decimal_limbs(words: [u64]) -> (List<Row>, Size) {
  require words.size <= max_factor_words

  number = decimal.significant_words(words)
  convert_once(:decimal, decimal.groups_in_words(number.size), (powers, edit scratch) => {
    decimal.convert_words<any_threads>(number, powers, edit scratch)
  })
}

// Makes the powers and the scratch for one conversion, and passes them to `convert`. Returns that
// scratch, which starts with the number's limbs, and how many there are.
fn convert_once(
  radix: Radix,
  groups: Groups,
  convert: fn([Row], edit [Row]) -> Size,
) -> (List<Row>, Size) {
  tiles = levels.tiles_for(groups)
  var rows = List.filled(levels.scratch_rows(tiles), zero_row)
  powers = levels.find_powers<any_threads>(radix, tiles, edit rows)
  count = convert(powers, edit rows)
  (rows, count)
}

fn words_of(rows: [Row], count: Size) -> List<u64> {
  var words = List.filled(decimal.words_in(rows, count), u64(0))
  decimal.store_words(rows, count, edit words)
  words
}

// Writes numbers of up to `max_words`, and reads texts of up to `room_for_digits(max_words)`. It
// never changes, so threads can share it, each with its own scratch.
pub type Converter {
  pub readonly max_words: FactorWords,
  decimal_powers: List<Row>,
  binary_powers: List<Row>,
}
  claim @decimal_powers.size == @binary_powers.size == levels.power_rows(most_tiles(@max_words))

// Returns how many bytes a converter for this many words will keep.
pub fn Converter.kept_bytes_for(max_words: FactorWords) -> Size {
  2 * levels.power_rows(most_tiles(max_words)) * row_bytes
}

// Returns how much scratch its calls will need.
pub fn Converter.scratch_bytes_for(max_words: FactorWords) -> Size {
  claim result % 64 == 0

  levels.scratch_rows(most_tiles(max_words)) * row_bytes
}

pub proof fn a_longer_converter_never_announces_less(shorter: FactorWords, longer: FactorWords) {
  require shorter <= longer

  claim Converter.kept_bytes_for(shorter) <= Converter.kept_bytes_for(longer)
  claim Converter.scratch_bytes_for(shorter) <= Converter.scratch_bytes_for(longer)

  levels.more_tiles_need_more_rows(most_tiles(shorter), most_tiles(longer))
}

pub proof fn a_converter_takes_at_most_25_times_its_words(max_words: FactorWords) {
  require max_words >= 3

  claim Converter.kept_bytes_for(max_words) + Converter.scratch_bytes_for(max_words)
    <= 25 * 8 * max_words

  // A tile is for about 48 words, and takes at most 94 rows of 8 words.
  levels.rows_are_linear(most_tiles(max_words))
}

// A tile takes 49.5 words, but the digits of only 48, so reading needs more tiles than writing.
fn most_tiles(max_words: FactorWords) -> Tiles {
  levels.tiles_for(decimal.groups_in_digits(room_for_digits(max_words)))
}

// It uses several threads if it's long. Besides what it keeps, it allocates one scratch, and frees
// it.
pub fn Converter.new(max_words: FactorWords) -> Converter {
  claim result.max_words == max_words
  claim (result.decimal_powers.size + result.binary_powers.size) * row_bytes
    == Converter.kept_bytes_for(max_words)

  tiles = most_tiles(max_words)
  var rows = List.filled(levels.scratch_rows(tiles), zero_row)
  decimal_powers = levels.find_powers<any_threads>(:decimal, tiles, edit rows)
  binary_powers = levels.find_powers<any_threads>(:binary, tiles, edit rows)
  Converter { max_words, decimal_powers, binary_powers }
}

pub fn Converter.scratch_bytes(self) -> Size { Converter.scratch_bytes_for(@max_words) }

// Puts a number's digits at the start of `digits`, on this thread and without allocating. It
// returns how many there are, and leaves the rest as it was.
pub fn Converter.to_decimal_into(
  self,
  words: [u64],
  edit digits: [u8],
  edit scratch: Scratch,
) -> Size {
  require words.size <= @max_words, digits.size >= room_for_digits(words.size)
  require scratch.bytes() >= @scratch_bytes()

  claim 1 <= result <= digits.size and are_digits(digits[..result])
  claim digits[result..] == (old digits)[result..]
  claim never allocates
  claim scratch.bytes() == (old scratch).bytes()
  claim scratch.is_untouched_beyond(@scratch_bytes(), old scratch)

  number = decimal.significant_words(words)
  edit rows = scratch.rows[..@scratch_rows()]
  count = decimal.convert_words<this_thread>(number, @decimal_powers, edit rows)
  size = decimal.digits_in(rows, count)
  decimal.store_digits(rows, count, edit digits[..size])
  size
}

// Sets all of `words` to the number that a text spells, on this thread and without allocating. It
// takes any text, and only calls one too long if it's a number. If it fails, `words` is left as it
// was.
pub fn Converter.from_decimal_into(self, text: [u8], edit words: [u64], edit scratch: Scratch)
    fails BadText | TooLong {
  require scratch.bytes() >= @scratch_bytes()

  spec fits = text.size <= room_for_digits(@max_words) and room_for_words(text.size) <= words.size
  claim succeeds == (is_number(text) and fits)
  claim (fails :too_long) == (is_number(text) and not fits)
  claim (fails :empty) == text.is_empty()
  claim if fails :not_digit(at) { is_first_bad_byte(text, at) }
  claim if fails { words == old words }
  claim never allocates
  claim scratch.bytes() == (old scratch).bytes()
  claim scratch.is_untouched_beyond(@scratch_bytes(), old scratch)

  digits = decimal.significant_digits(text)
  if not @can_read(text.size, words.size) { fail :too_long }

  edit rows = scratch.rows[..@scratch_rows()]
  count = decimal.convert_digits<this_thread>(digits, @binary_powers, edit rows)
  fill_words(rows, count, edit words)
}

fn Converter.scratch_rows(self) -> Size { levels.scratch_rows(most_tiles(@max_words)) }

// `digits` counts the zeros in front too.
fn Converter.can_read(self, digits: Size, output_words: Size) -> Bool {
  digits <= room_for_digits(@max_words) and room_for_words(digits) <= output_words
}

// Sets all of `words` to the number that `count` binary limbs make, with zeros on top.
fn fill_words(rows: [Row], count: Size, edit words: [u64]) {
  size = decimal.words_in(rows, count)
  decimal.store_words(rows, count, edit words[..size])
  words[size..].fill(0)
}
