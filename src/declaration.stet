// Reads a record's declaration, which is a small subset of C. The last struct is the record, and
// those before it are types for its fields. Anything whose layout isn't known is refused.
import scan { Scanner }
import ./record { ByteCount, Field, FieldId, Member, Record, Shape, StructId }

const word_bytes = ascii_set_where(c => c is 'a'..='z' | 'A'..='Z' | '0'..='9' | '_')
const blanks = ascii_set(" \t\r\u{c}")
const blanks_after_backslash = ascii_set(" \t\r\u{c}\u{b}\0")
const bracket_or_line_end = ascii_set(">\n")
const quote_or_line_end = ascii_set("\"\n")
const pointer_shape = Shape { size: 8, align: 8 }
const qualifiers: List<Text> = ["const", "volatile", "_Atomic"]
const pointer_qualifiers: List<Text> = qualifiers + ["restrict"]

const signs: List<Text> = ["signed", "unsigned"]
const number_words: List<Text> = signs + ["char", "short", "int", "long", "float", "double"]

// The rest of C11's keywords, and one that compilers add to a number's type.
const other_keywords: List<Text> = [
  "auto", "break", "case", "continue", "default", "do", "else", "enum", "extern", "for", "goto",
  "if", "inline", "register", "return", "sizeof", "static", "struct", "switch", "typedef", "union",
  "void", "while", "_Alignas", "_Alignof", "_Bool", "_Complex", "_Generic", "_Imaginary",
  "_Noreturn", "_Static_assert", "_Thread_local", "__int128",
]

// Each of these is aligned to its size. A name's words are sorted, and its sign has been removed.
// The size of a fast 16 or 32 bits depends on the C library.
table scalar_size(name: Str) -> ByteCount? {
  "char" or "bool" or "_Bool" or "int8_t" or "uint8_t" => 1
  "int_least8_t" or "uint_least8_t" or "int_fast8_t" or "uint_fast8_t" => 1
  "short" or "int short" or "int16_t" or "uint16_t" or "int_least16_t" or "uint_least16_t" => 2
  "" or "int" or "float" or "int32_t" or "uint32_t" or "int_least32_t" or "uint_least32_t" => 4
  "long" or "int long" or "long long" or "int long long" => 8
  "double" or "int64_t" or "uint64_t" or "intmax_t" or "uintmax_t" => 8
  "int_least64_t" or "uint_least64_t" or "int_fast64_t" or "uint_fast64_t" => 8
  "size_t" or "ssize_t" or "ptrdiff_t" or "intptr_t" or "uintptr_t" => 8
  "double long" => 16
  else          => none
}

// The type at the start of a declaration. One with no known shape can still be pointed to.
data BaseType { text: Text, shape: Shape?, struct_id: StructId?, align: ByteCount?, offset: Size }

data StructType { id: StructId, shape: Shape }

// A struct's name is that of its typedef, or else its tag. The tag is empty if it has none.
data Definition { name: Text, tag: Text, fields: List<Field> }

// The names in a `#pragma pin`, which are looked up once the record is known.
data PinLine { names: List<Text>, offset: Size }

type Parser {
  scanner: Scanner,
  types: Map<Text, StructType>,
  structs: List<Map<Text, Member>> = [],
  tags: Set<Text> = Set(),  // of every struct, union and enum that's been mentioned
  pins: List<PinLine> = [],
}

pub fn parse(text: Str) -> Record {
  scanner = scan.new(text, scan.Comments { line: "//", open: "/*", close: "*/" })
  check_line_ends(scanner, text)
  var parser = Parser { scanner, types: Map() }, last: Definition? = none
  while parser.scanner.skip_to_token() is some(byte) {
    if byte == '#' { parser.read_directive() } else { last = parser.read_struct() }
  }

  Definition { name, tag, fields } = last else fail parser.scanner.error("expected a struct")
  if name == tag { _ = parser.tags.swap_remove(tag) }
  found = Record { name, fields, other_tags: parser.tags, structs: parser.structs }
  pins = parser.resolve_pins(found)
  Record { ..found, pins }
}

// Before it looks for comments, a compiler ends a line at a lone CR, and joins one that ends in a
// backslash to the next. Either can move a comment's end, and so hide a field or reveal one.
fn check_line_ends(scanner: Scanner, text: Str) {
  var start: Size = 0
  for line in text.split('\n') {
    if line.trim_end().has('\r') {
      fail scanner.error_at(start, "a line has to end in LF or CR LF")
    }

    content = line.trim_chars(blanks_after_backslash)
    if (content.strip_suffix("\\") else content.strip_suffix("??/")) is some(joined)
        and (joined.contains("//") or joined.ends_with("*")) {
      fail scanner.error_at(start, "C would join this comment's line to the next")
    }

    start += line.size + 1
  }
}

// Other directives are refused, since one such as `#pragma pack` or `#if` changes the layout.
fn Parser.read_directive(edit self) {
  offset = @next_offset()
  @scanner.expect_token("#")
  @continue_directive()
  if @scanner.eat_keyword("include", word_bytes) {
    @skip_header_name()
    return @end_directive()
  }

  is_pragma = @scanner.eat_keyword("pragma", word_bytes)
  if is_pragma { @continue_directive() }
  if is_pragma and @scanner.eat_keyword("once", word_bytes) { return @end_directive() }
  if not is_pragma or not @scanner.eat_keyword("pin", word_bytes) {
    fail @scanner.error_at(offset, "expected #include, #pragma once or #pragma pin")
  }

  var names = List<Text>()
  @continue_directive()
  @scanner.expect_token("(")
  loop {
    @continue_directive()
    names.push(@read_name())
    @continue_directive()
    if not @scanner.eat(",") { break }
  }

  @scanner.expect_token(")")
  @pins.push(PinLine { names, offset })
  @end_directive()
}

// It's in angle brackets or quotes, or else is a macro's name.
fn Parser.skip_header_name(edit self) {
  @skip_within_line()
  if @scanner.eat("<") {
    _ = @scanner.eat_until_one_of(bracket_or_line_end)
    if @scanner.eat(">") { return }
  } else if @scanner.eat("\"") {
    _ = @scanner.eat_until_one_of(quote_or_line_end)
    if @scanner.eat("\"") { return }
  } else if not @scanner.eat_while(word_bytes).is_empty() {
    return
  }

  fail @scanner.error("expected a header's name")
}

// The scanner would look for the next token on any line.
fn Parser.continue_directive(edit self) {
  @skip_within_line()
  if @scanner.rest.starts_with("\n") or @scanner.rest.starts_with("//") {
    fail @scanner.error("a directive has to be on one line")
  }
}

// A compiler would ignore anything else on the line, so it mustn't be read as a declaration.
fn Parser.end_directive(edit self) {
  @skip_within_line()
  if @scanner.eat("//") { _ = @scanner.eat_until('\n') }
  if not @scanner.is_at_end() and not @scanner.eat("\n") {
    fail @scanner.error("expected the end of the directive's line")
  }
}

// To C, a line goes on through a block comment, however many lines that has.
fn Parser.skip_within_line(edit self) {
  loop {
    @scanner.skip_while(blanks)
    start = @scanner.offset()
    if not @scanner.eat("/*") { return }
    _ = @scanner.eat_until_text("*/")
    if not @scanner.eat("*/") { fail @scanner.error_at(start, "the comment has no end") }
  }
}

fn Parser.resolve_pins(self, found: Record) -> List<List<FieldId>> {
  ids = found.ids_by_name()
  @pins.map(pin => pin.names.map(name => {
    ids.get(name) else fail @scanner.error_at(pin.offset, "{found.name} has no field {name}")
  }))
}

// Reads `struct Tag { … };` or `typedef struct Tag { … } Name;`, where a typedef needs no tag.
fn Parser.read_struct(edit self) -> Definition {
  start = @next_offset()
  is_typedef = @scanner.eat_keyword("typedef", word_bytes)
  if not @scanner.eat_keyword("struct", word_bytes) { fail @scanner.error("expected a struct") }
  has_tag = not (is_typedef and @scanner.skip_to_token() == '{')
  tag = if has_tag { @read_name() } else { "" }
  fields = @read_fields()
  name = if is_typedef { @read_name() } else { tag }
  @scanner.expect_token(";")
  @skip_within_line()
  if @scanner.peek_byte() == '#' { fail @scanner.error("a directive has to begin its line") }

  if fields.is_empty() { fail @scanner.error_at(start, "{name} has no fields") }
  packing = record.pack(fields.map(field => field.shape))
  size = ByteCount.of(packing.size) else fail @too_large(start, name)
  defined = StructType { id: @structs.size, shape: Shape { size, align: packing.align } }
  var members = Map<Text, Member>()
  for k, field in fields {
    members[field.name] = Member { field, offset: packing.offsets[k] }
  }

  @structs.push(members)
  if has_tag { @define("struct {tag}", defined, start) }
  if is_typedef { @define(name, defined, start) }
  if has_tag { @tags.add(tag) }
  Definition { name, tag, fields }
}

fn Parser.define(edit self, name: Str, defined: StructType, offset: Size) {
  if @types.has(name) { fail @scanner.error_at(offset, "{name} is declared twice") }
  @types[name] = defined
}

fn Parser.read_fields(edit self) -> List<Field> {
  var fields = List<Field>(), names = Set<Text>()
  @scanner.expect_token("\{")
  while not @scanner.eat_token("}") {
    base = @read_base_type()
    loop {
      start = @next_offset()
      field = @read_field(base)
      if names.has(field.name) {
        fail @scanner.error_at(start, "{field.name} is declared twice")
      }

      names.add(field.name)
      fields.push(field)
      if not @scanner.eat_token(",") { break }
    }

    if @scanner.skip_to_token() == ':' { fail @scanner.error("bit fields aren't supported") }
    @scanner.expect_token(";")
  }

  fields
}

fn Parser.read_base_type(edit self) -> BaseType {
  var words = List<Text>(), align: ByteCount? = none
  if @eat_one_of(["alignas", "_Alignas"]) is some(keyword) {
    @scanner.expect_token("(")
    asked = @read_count()
    if not asked.is_power_of_two() { fail @scanner.error("expected a power of two") }
    @scanner.expect_token(")")
    words.push("{keyword}({asked})")
    align = asked
  }

  words.append(@read_all_of(qualifiers))
  offset = @next_offset()
  (name, shape) = @read_type_name()
  words.push(name)
  words.append(@read_all_of(qualifiers))

  // A compiler may align an atomic struct more strictly than a plain one.
  struct_id = @types.get(name)?.id
  is_atomic_struct = words.has("_Atomic") and struct_id is not none
  known_shape = if is_atomic_struct { none } else { shape }
  BaseType { text: words.join(" "), shape: known_shape, struct_id, align, offset }
}

fn Parser.read_type_name(edit self) -> (Text, Shape?) {
  start = @next_offset()
  words = @read_all_of(number_words + qualifiers)
  if not words.is_empty() {
    text = words.join(" ")
    shape = number_shape(words) else fail @scanner.error_at(start, "{text} isn't a type")
    return (text, shape)
  }

  if @eat_one_of(["void", "_Bool", "__int128"]) is some(word) { return (word, scalar_shape(word)) }

  keyword = @eat_one_of(["struct", "union", "enum"])
  if keyword is not none and @scanner.skip_to_token() == '{' {
    fail @scanner.error("a type can't be declared inside the record")
  }

  word = @read_name()
  if keyword is not none { @tags.add(word) }
  name = if keyword is some(kind) { "{kind} {word}" } else { word }
  (name, @types.get(name)?.shape else scalar_shape(name))
}

// C takes a number's words in any order, with qualifiers among them.
fn number_shape(words: [Text]) -> Shape? {
  most_signs = if words.has("float") or words.has("double") { 0 } else { 1 }
  if words.count(word => signs.has(word)) > most_signs { return none }
  scalar_shape(
    words.filter(word => not signs.has(word) and not qualifiers.has(word)).sorted().join(" ")
  )
}

fn scalar_shape(name: Str) -> Shape? { scalar_size(name).map(size => Shape { size, align: size }) }

// Reads what follows the type, as in `*names[4]`.
fn Parser.read_field(edit self, base: BaseType) -> Field {
  var declaration = "{base.text} ", known_shape = base.shape, struct_id = base.struct_id
  while @scanner.eat_token("*") {
    known_shape = pointer_shape
    struct_id = none
    declaration.add("*")
    for qualifier in @read_all_of(pointer_qualifiers) { declaration.add("{qualifier} ") }
  }

  if @scanner.skip_to_token() == '(' { fail @scanner.error("write this pointer as void *") }
  start = @next_offset()
  name = @read_name()
  declaration.add(name)
  item = known_shape else fail @scanner.error_at(base.offset, "the size of {base.text} isn't known")

  var size = item.size, counts = List<ByteCount>()
  while @scanner.eat_token("[") {
    count = @read_count()
    @scanner.expect_token("]")
    size = ByteCount.of(size * count) else fail @too_large(start, name)
    declaration.add("[{count}]")
    counts.push(count)
  }

  align = base.align else item.align
  if align < item.align {
    fail @scanner.error_at(start, "{name} needs an alignment of {item.align}")
  }

  Field { name, declaration, shape: Shape { size, align }, counts, struct_id }
}

fn Parser.read_name(edit self) -> Text {
  start = @next_offset()
  word = @scanner.eat_word(word_bytes)
  if word.is_empty() or word[0].is_digit() or is_keyword(word) {
    fail @scanner.error_at(start, "expected a name")
  }

  word
}

fn is_keyword(word: Str) -> Bool {
  number_words.has(word) or pointer_qualifiers.has(word) or other_keywords.has(word)
}

// A leading zero is refused, since C would read the number as octal.
fn Parser.read_count(edit self) -> ByteCount {
  start = @next_offset()
  word = @scanner.eat_word(word_bytes)
  if not word.starts_with("0") and word.parse_digits(10) is some(number) {
    if ByteCount.of(number) is some(count) { return count }
  }

  fail @scanner.error_at(start, "expected a decimal number from 1 to {record.max_bytes}")
}

fn Parser.eat_one_of(edit self, keywords: [Text]) -> Text? {
  for keyword in keywords {
    if @scanner.eat_keyword(keyword, word_bytes) { return keyword }
  }

  none
}

fn Parser.read_all_of(edit self, keywords: [Text]) -> List<Text> {
  var found = List<Text>()
  while @eat_one_of(keywords) is some(keyword) { found.push(keyword) }
  found
}

fn Parser.next_offset(edit self) -> Size {
  _ = @scanner.skip_to_token()
  @scanner.offset()
}

fn Parser.too_large(self, offset: Size, name: Str) -> scan.ParseError {
  @scanner.error_at(offset, "{name} is larger than {record.max_bytes >> 20} MiB")
}
