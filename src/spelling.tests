expect letters("בְּרֵאשִׁ֖ית׃") == "בראשית"
expect letters("עַל־") == "על"
expect letters("ברא[שית]") == "בראשית"
expect letters("\u{fb31}\u{fb2a}") == "בש"
expect letters("λόγος,") == "λογος"
expect letters("[...]") == ""
expect skeleton("מאורות") == skeleton("מארת")
