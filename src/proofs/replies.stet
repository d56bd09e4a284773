// The lemmas that show that a notice reads back.
part of replies

proof fn joining_adds_only(pieces: [[u8]], separator: u8, other: u8) {
  require other != separator, every piece in pieces { not piece.has(other) }
  claim not pieces.join([separator]).has(other)

  if pieces.size > 0 {
    joining_adds_only(pieces[..pieces.size - 1], separator, other)
  }
}

proof fn tags_lack(line: Line, separator: u8) {
  require separator is '\n' | ' ' | ':' | '+'
  claim every tag in tag_words(line) { not tag.has(separator) }
}

proof fn fields_lack(line: Line, separator: u8) {
  require separator is '\n' | ' ' | ':'
  claim every field in item_fields(line) { not field.has(separator) }

  joining_adds_only(tag_words(line), '+', separator)
}

proof fn offer_words_lack(offer: Offer, separator: u8) {
  require separator is '\n' | ' ', garments.is_word(offer.seller, 32)
  claim every word in offer_words(offer.seller.bytes, offer) { not word.has(separator) }

  prove every line in offer.lines { not item_word(line).has(separator) } by {
    fields_lack(line, separator)
  }
}

proof fn words_are_plain(news: Notice) {
  require garments.is_word(news.seller(), 32)
  claim every word in words_of(news) { not word.has(' ') and not word.has('\n') }

  if news is :offer(offer) | :repair(offer) {
    offer_words_lack(offer, ' ')
    offer_words_lack(offer, '\n')
  }
}
