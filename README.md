# numberfield

A Stet package for editing a decimal number while separators and affixes rearrange around the caret.
