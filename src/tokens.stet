// Splits one line of a program or an example into tokens, and reads them in order.
import scan

pub data SyntaxError { message: Text }

// A `symbol` is a keyword or a sign, and `quoted` is what stood between double quotes.
type Token = name(Text) | digits(Text) | quoted(Text) | symbol(Text)

pub const keywords: List<Text> = [
  "set", "to", "add", "subtract", "from", "say", "repeat", "times", "while", "if", "else", "mod",
]

// A sign comes before any shorter one that it starts with.
const signs: List<Text> = ["->", "<=", ">=", "!=", "<", ">", "=", "+", "-", "*", "/", ","]
const digit_set = ascii_set("0123456789")
const name_set = ascii_set_where(c => c is 'a'..='z' | 'A'..='Z' | '0'..='9' | '_')

fn read_token(edit input: scan.Scanner) -> Token {
  for sign in signs {
    if input.eat(sign) { return :symbol(sign) }
  }

  if input.eat("\"") {
    words = input.eat_until('"')
    if not input.eat("\"") { fail SyntaxError { message: "the closing quote is missing" } }
    return :quoted(words)
  }

  digits = input.eat_while(digit_set)
  if not digits.is_empty() { return :digits(digits) }

  word = input.eat_while(name_set)
  if word.is_empty() {
    fail SyntaxError { message: "can't understand `{input.eat_until(' ')}`" }
  }

  if keywords.has(word) { :symbol(word) } else { :name(word) }
}

pub type Tokens { items: List<Token>, at: Size = 0 }

pub fn Tokens.new(line: Str) -> Tokens {
  var input = scan.new(line), items = List<Token>()
  while input.skip_to_token() is not none { items.push(read_token(edit input)) }
  Tokens { items }
}

pub fn Tokens.is_at_end(self) -> Bool { @at == @items.size }

// Takes this keyword or sign if it comes next.
pub fn Tokens.eat(edit self, symbol: Str) -> Bool {
  is_next = @items.get(@at) is some(:symbol(next)) and next == symbol
  if is_next { @at += 1 }
  is_next
}

pub fn Tokens.eat_name(edit self) -> Text? {
  some(:name(name)) = @items.get(@at) else return none
  @at += 1
  name
}

pub fn Tokens.eat_quoted(edit self) -> Text? {
  some(:quoted(words)) = @items.get(@at) else return none
  @at += 1
  words
}

pub fn Tokens.eat_number(edit self) -> Int? {
  sign = if @eat("-") { "-" } else { "" }
  some(:digits(digits)) = @items.get(@at) else {
    if sign.is_empty() { return none }
    fail @expected("digits after `-`")
  }

  @at += 1
  "{sign}{digits}".to_int() else fail SyntaxError { message: "{sign}{digits} has too many digits" }
}

pub fn Tokens.need(edit self, symbol: Str) {
  if not @eat(symbol) { fail @expected("`{symbol}`") }
}

pub fn Tokens.need_name(edit self) -> Text { @eat_name() else fail @expected("a counter's name") }

pub fn Tokens.need_end(self) {
  if not @is_at_end() { fail @expected("the end of the line") }
}

pub fn Tokens.expected(self, wanted: Str) -> SyntaxError {
  found: Text = match @items.get(@at) {
    none => "the line ends"
    some(:quoted(words)) => "found \"{words}\""
    some(:name(text)) | some(:digits(text)) | some(:symbol(text)) => "found `{text}`"
  }

  SyntaxError { message: "expected {wanted}, but {found}" }
}
