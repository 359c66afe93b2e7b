// The lists and sublists in an ingredient statement. Any text can be parsed, since it's checked as
// it's typed, and what's wrong with its punctuation is returned beside what could be understood.
import ./tokens { Percent, Token }
import ./words { Span, Word }

pub data Item {
  // All of the item, with its percentage and brackets.
  span: Span,
  name: List<Word> = [],
  name_span: Span,
  percent: Percent? = none,
  // The position in `Statement.lists` of what's in its brackets.
  sublist: Size? = none,
}

pub table Slip   | message: Str {
  unclosed       | "This bracket isn't closed."
  unopened       | "This bracket doesn't match an opening one."
  missing_comma  | "A comma is missing before this."
  missing_name   | "A name is missing here."
  second_sublist | "An item can have only one list in brackets."
  second_percent | "An item can have only one percentage."
  early_grams    | "This has to come after a name."
  signed_share   | "Remove this sign, since a share has to be exact."
}

pub data Statement {
  // The main list is the first.
  lists: List<List<Item>>,
  // Where each sublist that's closed is, with its brackets, by its position in `lists`.
  bracketed: Map<Size, Span>,
  slips: List<(Slip, Span)>,
}

pub const main_list = 0

type Bracket { outer_list: Size, closing: u8, span: Span }

type Parser {
  lists: List<List<Item>> = [[]],
  bracketed: Map<Size, Span> = Map(),
  slips: List<(Slip, Span)> = [],
  list: Size = main_list,
  brackets: List<Bracket> = [],
  // The separator or opening bracket that was just read, which an item has to follow.
  separator: Span? = none,
}

pub fn parse(text: Str, joined_names: [List<Word>]) -> Statement {
  var parser = Parser {}
  for token in tokens.split(text, joined_names) { parser.add(token) }

  parser.end_item()
  for bracket in copy parser.brackets { parser.slips.push((:unclosed, bracket.span)) }

  Statement { lists: parser.lists, bracketed: parser.bracketed, slips: parser.slips }
}

fn Parser.add(edit self, token: Token) {
  span = token.span
  match token.kind {
    :name(name) => {
      if @current_item() is some(item) and not item.name.is_empty() {
        @slips.push((:missing_comma, span))
        @separator = span
      }

      at = @extend_item(span)
      @lists[@list][at].name = name
      @lists[@list][at].name_span = span
    }
    :percent(percent) => {
      at = @extend_item(span)
      if @lists[@list][at].percent is not none { return @slips.push((:second_percent, span)) }
      for sign in percent.signs { @slips.push((:signed_share, sign)) }
      if percent.form is :grams and @lists[@list][at].name.is_empty() {
        @slips.push((:early_grams, span))
      }

      @lists[@list][at].percent = percent
    }
    :symbols => _ = @extend_item(span)
    :open(closing) => @open(closing, span)
    :close(closing) => @close(closing, span)
    // "and" may follow a comma.
    :conjunction if @separator is not none and not @lists[@list].is_empty() => @separator = span
    :comma | :conjunction => {
      if @current_item() is none { @slips.push((:missing_name, span)) } else { @end_item() }
      @separator = span
    }
  }
}

fn Parser.current_item(self) -> read Item? {
  if @separator is none { @lists[@list].last() } else { none }
}

// Makes the current item, or else a new one, reach to the end of `span`. Returns its position.
fn Parser.extend_item(edit self, span: Span) -> Size {
  if @current_item() is none { @lists[@list].push(Item { span, name_span: span }) }
  @separator = none
  at = @lists[@list].size - 1
  @lists[@list][at].span.end = span.end
  at
}

fn Parser.end_item(edit self) {
  if @separator is some(span) { return @slips.push((:missing_name, span)) }
  if @current_item() is some(item) and item.name.is_empty() {
    @slips.push((:missing_name, item.span))
  }
}

fn Parser.open(edit self, closing: u8, span: Span) {
  at = @extend_item(span)
  if @lists[@list][at].sublist is none {
    @lists[@list][at].sublist = @lists.size
  } else {
    @slips.push((:second_sublist, span))
  }

  @brackets.push(Bracket { outer_list: @list, closing, span })
  (@list, @separator) = (@lists.size, span)
  @lists.push([])
}

fn Parser.close(edit self, closing: u8, span: Span) {
  bracket = @brackets.pop() else return @slips.push((:unopened, span))
  if bracket.closing != closing { @slips.push((:unopened, span)) }
  @end_item()
  @bracketed[@list] = Span { start: bracket.span.start, end: span.end }
  (@list, @separator) = (bracket.outer_list, none)
  _ = @extend_item(span)
}
