import ./bloom { Shape }
import ./testing/helpers { without_padding }
import ./titles { Title }

test "a trail shows where the search backed out, and which visits were wasted" {
  // With one bit, any title matches every library that has a book.
  var network = Network(Shape { bits: 1, hashes: 1 }, 0, 1)
  for name in ["Ashford", "Brill", "Cray", "Dent", "Eype"] { network.add_library(name) }
  network.link("Ashford", "Brill")
  network.link("Ashford", "Cray")
  network.link("Cray", "Dent")
  network.link("Cray", "Eype")
  network.add_title("Brill", Title("Kim"))
  network.add_title("Dent", Title("Kim"))
  network.add_title("Eype", Title("Emma"))
  network.exchange_hints()
  network.take_offline("Brill")

  var report = Report()
  report.add_search(:find, "Emma", network.search("Ashford", Title("Emma"), 9))
  report.end_paragraph()
  report.add_search(:find, "Emma", network.search("Cray", Title("Emma"), 1))
  report.end_paragraph()
  report.add_search(:find, "Kim", network.search("Dent", Title("Kim"), 1))
  report.end_paragraph()
  report.add_offline_request(:find, "Brill", "Kim")
  report.end_paragraph()
  expect report.finish(network) == """
    Ashford asks for "Emma"
      1  Ashford > Brill        hinted at 1 hop   no answer  wasted
         back to Ashford
      2  Ashford > Cray         hinted at 2 hops  not here
      3  Ashford > Cray > Dent  hinted at 2 hops  not here   wasted
         back to Cray
      4  Ashford > Cray > Eype  hinted at 2 hops  has it
      Found at Eype, 2 hops away. 4 visits, 2 wasted (1 unanswered).

    Cray asks for "Emma"
      1  Cray > Dent  hinted at 1 hop  not here  wasted
      Gave up: the budget is spent, with a lead still untried. 1 visit, 1 wasted.

    Dent asks for "Kim"
      Found at Dent, on its own shelves. 0 visits, 0 wasted.

    Brill asks for "Kim"
      Not searched: Brill is offline.

    4 requests: 2 found, 1 gave up, 0 out of leads, 1 not searched.
    5 visits, 3 wasted (1 unanswered).
    Hints of 1 bit are 37.5% full at one hop, 50.0% at two and 37.5% at three.

    """
}

test "a title can't send control characters to the terminal" {
  var report = Report()
  report.add_offline_request(:find, "Brill", "\u{1b}[2J")
  expect not report.text.has('\u{1b}')
}

// Returns the report of a search that backs out of a false lead, in which all three libraries and
// the title have `mark` in their names.
fn report_with(mark: Str) -> Text {
  (home, decoy, holder, title) = ("A{mark}", "B{mark}", "C{mark}", "Emma{mark}")
  var network = Network(Shape { bits: 1, hashes: 1 }, 0, 1)
  for name in [home, decoy, holder] { network.add_library(name) }
  network.link(home, decoy)
  network.link(home, holder)
  network.add_title(decoy, Title("Kim"))
  network.add_title(holder, Title(title))
  network.exchange_hints()

  var report = Report()
  report.add_search(:find, title, network.search(home, Title(title), 2))
  report.add_offline_request(:find, home, title)
  report.finish(network)
}

test "a name with a right-to-left mark is printed in a trail as it is in the heading" {
  expect report_with("\u{200f}").lines()[..5] == [
    "A\u{fffd} asks for \"Emma\u{fffd}\"",
    "  1  A\u{fffd} > B\u{fffd}     hinted at 1 hop  not here  wasted",
    "     back to A\u{fffd}",
    "  2  A\u{fffd} > C\u{fffd}     hinted at 1 hop  has it",
    "  Found at C\u{fffd}, 1 hop away. 2 visits, 1 wasted.",
  ]
}

// Expects each character to be shown as it was typed, or as U+FFFD if it's unsafe, on every line.
fn expect_shown_alike(mark: Str) {
  var shown = ""
  for char in mark.chars {
    shown.push_char(if char.is_unsafe_to_print() { '\u{fffd}' } else { char })
  }

  // The dot keeps any spaces in the mark apart from the columns' padding.
  expect report_with("{mark}.").lines().map(without_padding)
    == report_with("@.").replace("@", shown).lines().map(without_padding)
}

test "any name or title is shown in the same way all through a report" (mark: Text) {
  expect_shown_alike(mark)
}

test "each character that's unsafe to print is shown as U+FFFD all through a report" {
  for code in 0..=0xffff {
    if Char.of(u32(code)) is some(char) and char.is_unsafe_to_print() {
      expect_shown_alike("{char}")
    }
  }
}
