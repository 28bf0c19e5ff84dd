// Edits a decimal number while separators and affixes rearrange around the caret.

pub module

import ./src/amount

pub type Amount = amount.Amount
