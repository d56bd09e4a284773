import error

// Why a request was rejected. The client gets "ERR", the case's name and its explanation.
pub table Rejection | explanation: Str {
  unknown           | "that isn't a command here"
  token             | "no seller has that token"
  later             | "too many wrong tokens, so try again later"
  args              | "the command has the wrong number of arguments"
  item              | "an item's id is 1 to 64 of a-z 0-9 - _ . /"
  label             | "a size or a tag is 1 to 32 of A-Z a-z 0-9 - _ . /"
  tags              | "give 1 to 10 tags, joined by +"
  amount            | "an amount is from 0 to 1000000.00, in whole cents"
  grams             | "a weight is from 1 to 20000 grams"
  sizes             | "a wish has up to 10 sizes, joined by commas"
  wishes            | "a wish list has 1 to 6 wishes"
  enough            | "how many wishes are enough is from 1 to the number of wishes"
  discounts         | "give up to 50 of COUNT:PERCENT, with rising counts from 1 to 100"
  shipping          | "give up to 50 of GRAMS:PRICE, with rising weights and no fall in price"
  holdtime          | "a hold's time is from 0 to 86400 seconds, or from 1 for EXTEND"
  contact           | "a contact is 1 to 100 printable ASCII characters without spaces"
  sold              | "that item has been sold, so a new one needs a new id"
  held              | "that item is in a hold, so its listing can't change"
  stale             | "that isn't your offer, or it no longer stands"
  noholds           | "that seller doesn't allow holds"
  busy              | "that shop already has 20 holds"
  nohold            | "no hold has that code, or it has ended"
  full              | "a shop has room for 1000 listings"
  unsaved           | "the change wasn't saved, so send it again later"
  unsure            | "the change may not have been saved, so send it again later"
}

// Logs why a change couldn't be saved, and returns what its client is told.
pub fn of_failed_save(failure: error.Error) -> Rejection {
  Log.line("can't save a change: {failure}")
  if failure.had_no_effect() { :unsaved } else { :unsure }
}
