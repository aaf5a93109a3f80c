// Finds the lines in a text, and the numbers that they begin with, many bytes at a time.
import masks
import ./sources { Place, key_bytes }

// The bytes that may be read from the start of a line, however short it is.
pub const reach = 16 + key_bytes

pub const blanks = ascii_set(" \t")

pub data LineError { line: Int, message: Text }

// If a trace's lines ended in CR alone, one comment would hide all the rest.
pub fn check_comment(comment: [u8], line: Int) {
  if comment.trim_end().has('\r') {
    fail LineError { line, message: "a line has to end in LF or CR LF" }
  }
}

// Takes all that comes before a line feed.
pub inline fn without_cr(line: [u8]) -> [u8] { line.strip_suffix("\r") else line }

pub inline fn start_of(ends: [Size], line: Int) -> Size {
  if line == 0 { 0 } else { ends[line - 1] + 1 }
}

// Puts the position of each line feed at the start of `ends`, and returns how many there are.
pub simd fn find_line_ends(text: [u8], edit ends: List<Size>) -> Size {
  var count: Size = 0
  whole = text.size / 64 * 64
  for at in 0..whole by 64 {
    if ends.size < count + 64 { ends.grow_to(count + 1024, 0) }
    block = text[at..at + 64]
    var feeds = masks.bitmask_x64(k => block[k] == '\n')
    edit room = ends[count..count + 64]
    count += feeds.count_ones()

    // Writing three, however many there are, usually saves a branch that's hard to predict.
    for k in 0..3 {
      room[k] = at + masks.first_set_bit(feeds)
      feeds = masks.clear_first_set_bit(feeds)
    }

    var k = 3
    while feeds != 0 {
      room[k] = at + masks.first_set_bit(feeds)
      feeds = masks.clear_first_set_bit(feeds)
      k += 1
    }
  }

  ends.grow_to(count + 64, 0)
  for at in whole..text.size {
    ends[count] = at
    count += Int(text[at] == '\n')
  }

  count
}

// Splits each line into its instance and its source. The first line is at `first_start`, and each
// has to be at least `reach` from the text's end. A line that doesn't begin with a plain instance
// gets an empty source, which no action has.
pub fn split_lines(
  text: [u8],
  first_start: Size,
  ends: [Size],
  edit instances: [u32],
  edit places: [Place],
) {
  require instances.size == ends.size, places.size == ends.size

  var start = first_start
  for at, feed in ends {
    (number, digits) = leading_number(text[start..start + 16])
    if digits > 0 and number <= u32.max_value() {
      end = feed - Int(text[feed - 1] == '\r')
      instances[at] = u32(number)
      places[at] = Place { start: start + digits, size: end - start - digits }
    } else {
      places[at] = Place { start, size: 0 }
    }

    start = feed + 1
  }
}

const powers_of_ten: [Int; 9] = [
  1, 10, 100, 1000, 10_000, 100_000, 1_000_000, 10_000_000, 100_000_000,
]

type DigitCount = Int where 0 <= it <= 16

// Returns the number that the first 16 bytes begin with, and its digits.
inline fn leading_number(head: [u8]) -> (Int, DigitCount) {
  require head.size >= 16

  (high, high_digits) = leading_digits(head.load_le64(0))
  if high_digits < 8 { return (high, high_digits) }
  (low, low_digits) = leading_digits(head.load_le64(8))
  (high * powers_of_ten[low_digits] + low, 8 + low_digits)
}

// The same for eight bytes, which are tested and then added up side by side.
inline fn leading_digits(bytes: u64) -> (Int, Int) {
  values = bytes ^ 0x3030_3030_3030_3030
  over_nine = (values | (values +% 0x7676_7676_7676_7676)) & 0x8080_8080_8080_8080
  digits = over_nine.trailing_zeros() / 8
  if digits == 0 { return (0, 0) }

  ones = values <<% (64 - 8 * digits)
  twos = ((ones *% (10 * (1 << 8) + 1)) >> 8) & 0x00ff_00ff_00ff_00ff
  fours = ((twos *% (100 * (1 << 16) + 1)) >> 16) & 0x0000_ffff_0000_ffff
  (Int((fours *% (10_000 * (1 << 32) + 1)) >> 32), digits)
}
