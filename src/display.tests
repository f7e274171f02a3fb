import ./testing/drawn
import ./spelling

const marks =
  "<b>|</b>|<p>|<br>|</>|<a href='>'|>|<!--|-->|<title>|</title>|<style>|<svg>|<![CDATA[|]]>"

const texts = "a|é| |\n|> |<|-|&amp;|&|#64;|\u{feff}"

test "a page shows what the search takes it to show" (picks: List<u8>) {
  text = drawn.jumble("{marks}|{texts}", picks)
  expect of_html(text).shown.text.words().list() == spelling.displayed(text, :html).words().list()
  expect spelling.readings(of_html(text).shown.text)[0]
    == spelling.readings(spelling.displayed(text, :html))[0]
  expect of_html(text).standard.all(span => not text[span.start..span.end].has('\''))
}

test "so does a text with soft breaks" (picks: List<u8>, flowed: Flowed) {
  text = drawn.jumble("{marks}|{texts}", picks)
  expect of_soft_breaks(text, flowed).shown.text.trim_end_chars("\n")
    == spelling.without_soft_breaks(text, flowed).trim_end_chars("\n")
}

expect of_soft_breaks("\u{feff}> a \n> b", :strict).shown.text == "ab"
expect of_html("<svg></><![CDATA[</>").shown.text == "</>"
