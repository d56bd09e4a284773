// What a seller says about a garment. Each range is part of its type, so it's checked once, where
// it's read from a request or from the disk.
import ./money { Price }

pub const max_tags = 10
pub const max_parcel_grams = 20_000

// The seller's own name for one garment. It has no capitals, so it has just one spelling.
pub type ItemId = Text where is_word(it, 64)

// A size such as "m" or "32/34", or a tag such as "shirt" or "flannel".
pub type Label = Text where is_word(it, 32)

pub type Grams = Int where 1 <= it <= max_parcel_grams

pub data Listing { price: Price, grams: Grams, size: Label, tags: List<Label> }
  where 1 <= tags.size <= max_tags

// Whether a shopper would take these for the same garment, whatever each costs or weighs.
pub fn Listing.is_like(self, other: Listing) -> Bool {
  claim result == are_alike(self, other)

  @size == other.size
    and @tags.all(tag => other.tags.has(tag))
    and other.tags.all(tag => @tags.has(tag))
}

pub spec fn are_alike(one: Listing, other: Listing) -> Bool {
  one.size == other.size and every tag: Label { one.tags.has(tag) == other.tags.has(tag) }
}

// A word has none of the characters that separate the parts of a line.
pub fn is_word(text: Str, max_size: Int) -> Bool {
  1 <= text.size <= max_size
    and text.bytes.all(c => c is 'a'..='z' | '0'..='9' | '-' | '_' | '.' | '/')
}
