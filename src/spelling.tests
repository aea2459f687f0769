expect letters("בְּרֵאשִׁ֖ית׃") == "בראשית"
expect letters("עַל־") == "על"
expect letters("ברא[שית]") == "בראשית"
expect letters("\u{fb31}\u{fb2a}") == "בש"
expect letters("λόγος,") == "λογος"
expect letters("[...]") == ""
expect are_similar("מאורות", "מְאֹרֹת") and not are_similar("ו", "[...]")
expect skeleton("מאורות") == skeleton("מארת")

test "a quotation may leave out points, but can't change or add one" {
  expect is_quotation_of("דבר", "דָּבָר׃")
  expect is_quotation_of("דָבר", "דָּבָר")
  expect is_quotation_of("ד\u{5bc}\u{5b8}בר", "ד\u{5b8}\u{5bc}בר")
  expect not is_quotation_of("דֶּבֶר", "דָּבָר")
  expect not is_quotation_of("דבָר", "דָבר")
  expect not is_quotation_of("דבר", "דברי")
}
