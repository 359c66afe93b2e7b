// A label's statement as it's printed, with its allergens emphasized.
import markup
import unicode
import ./allergen_wording { Mention }
import ./check { Report }
import ./label { Label }

data Piece { text: Str, is_allergen: Bool }

// Allergens are in capitals. If that wouldn't set them apart, they're between asterisks too.
pub fn plain_text(label: Label) -> Text {
  pieces = pieces_of(label)
  has_lower_case =
    pieces.any(piece => not piece.is_allergen and piece.text.chars.any(unicode.is_lower))
  capitals_stand_out = has_lower_case and not is_in_capitals(label.report)
  var text = ""
  for piece in pieces {
    capitals = unicode.upper(piece.text)
    if not piece.is_allergen {
      text.add(piece.text)
    } else if capitals_stand_out and capitals.chars.any(unicode.is_upper) {
      text.add(capitals)
    } else {
      text.add("*{capitals}*")
    }
  }

  "{text.trim()}\n"
}

// Returns whether at least half of the other words in its names are in capitals. Small letters in a
// heading or an "and" don't make an allergen stand out from those.
fn is_in_capitals(report: Report) -> Bool {
  others = report.statement.lists
    .flat_map(list => list.flat_map(item => item.name))
    .filter(word => not report.mentions.any(mention => mention.span.covers(word.span)))
    .map(word => word.span.cut_from(report.text))
  small = others.count(word => word.chars.any(unicode.is_lower))
  capitals = others.count(
    word => word == unicode.upper(word) and word.char_list().count(unicode.is_upper) > 1
  )
  capitals > 0 and capitals >= small
}

// Allergens are in bold.
pub fn html(label: Label) -> Html {
  var parts = List<Html>()
  for piece in pieces_of(label) {
    parts.push(if piece.is_allergen { "<b>{piece.text}</b>" } else { "{piece.text}" })
  }

  """
    <!doctype html>
    <meta charset="utf-8">
    <title>{label.name()}</title>
    <p style="white-space: pre-line">{parts}</p>

    """
}

spec fn start_of(pieces: [Piece], at: Int) -> Int {
  pieces.first_items(at).sum(piece => piece.text.size)
}

// Each byte is emphasized if it's in one of these mentions of an allergen, and not otherwise.
spec fn emphasizes_just(pieces: [Piece], mentions: [Mention]) -> Bool {
  every at, piece in pieces {
    every byte in start_of(pieces, at)..start_of(pieces, at) + piece.text.size {
      piece.is_allergen == any mention in mentions { mention.span.start <= byte < mention.span.end }
    }
  }
}

// Both exports are made of these.
fn pieces_of(label: Label) -> List<Piece> {
  // They spell out the statement, with nothing added, dropped or moved.
  claim result.flat_map(piece => piece.text.bytes) == label.text().bytes
  claim emphasizes_just(result, label.report.mentions)

  (text, mentions) = (label.text(), label.report.mentions)
  var pieces = List<Piece>(), done = 0
  for next, mention in mentions {
    invariant 0 <= done <= text.size
      and pieces.flat_map(piece => piece.text.bytes) == text.bytes[..done]
    invariant done == pieces.sum(piece => piece.text.size)
    invariant every i in 0..next { mentions[i].span.end <= max(mentions[i].span.start, done) }
    invariant emphasizes_just(pieces, mentions)

    // Two allergens' names can overlap, as "nuts" and "tree nuts" do.
    (start, end) = (max(mention.span.start, done), mention.span.end)
    if end <= start { continue }
    pieces.push(Piece { text: text[done..start], is_allergen: false })
    pieces.push(Piece { text: text[start..end], is_allergen: true })
    done = end
  }

  pieces.push(Piece { text: text[done..], is_allergen: false })
  pieces
}
