fn seller_rejection(line: Str) -> Rejection? {
  _ = parse_seller(line) catch reason { return reason }
  none
}

test "a seller's bad request is told why" {
  for (line, reason) in [
    ("", Rejection.unknown),
    ("list a 5 90 m hat", :unknown),
    ("LIST a 5 90 m", :args),
    ("STOCK all", :args),
    ("HOLDS all", :args),
    ("UNLIST a b", :args),
    ("SOLD", :args),
    ("SOLD a B", :item),
    ("LIST A 5 90 m hat", :item),
    ("LIST a:b 5 90 m hat", :item),
    ("LIST {"a".repeat(65)} 5 90 m hat", :item),
    ("LIST a -0.01 90 m hat", :amount),
    ("LIST a 5.001 90 m hat", :amount),
    ("LIST a 1000000.01 90 m hat", :amount),
    ("LIST a 99999999999999999999 90 m hat", :amount),
    ("LIST a 5 0 m hat", :grams),
    ("LIST a 5 20001 m hat", :grams),
    ("LIST a 5 90 m,l hat", :label),
    ("LIST a 5 90 m hat+", :label),
    ("LIST a 5 90 m béret", :label),
    ("LIST a 5 90 m a+b+c+d+e+f+g+h+i+j+k", :tags),
    ("DISCOUNTS 2", :discounts),
    ("DISCOUNTS 0:5", :discounts),
    ("DISCOUNTS 2:101", :discounts),
    ("DISCOUNTS 3:10 2:5", :discounts),
    ("DISCOUNTS 2:5 2:10", :discounts),
    ("RELEASE a b", :args),
    ("HOLDTIME", :args),
    ("HOLDTIME 1 2", :args),
    ("HOLDTIME -1", :holdtime),
    ("HOLDTIME 1.5", :holdtime),
    ("HOLDTIME 86401", :holdtime),
    ("EXTEND c", :args),
    ("EXTEND c 1 2", :args),
    ("EXTEND c 0", :holdtime),
    ("EXTEND c -1", :holdtime),
    ("EXTEND c 1.5", :holdtime),
    ("EXTEND c 86401", :holdtime),
    ("EXTEND c 99999999999999999999", :holdtime),
    ("SHIPPING 500", :shipping),
    ("SHIPPING 20001:4", :grams),
    ("SHIPPING 500:-4", :amount),
    ("SHIPPING 500:4 500:5", :shipping),
    ("SHIPPING 500:4 2000:3.99", :shipping),
    ("SHIPPING {List.filled_by(51, i => "{i + 1}:4").join(" ")}", :shipping),
  ] {
    expect seller_rejection(line) == reason
  }
}

expect seller_rejection("LIST a 0 1 m hat") is none
expect seller_rejection("LIST a 1000000.00 20000 m a+b+c+d+e+f+g+h+i+j") is none
expect seller_rejection("EXTEND c {each(1, 86_400)}") is none

test "a shopper's bad request is told why" {
  for (line, reason) in [
    ("STOCK", Rejection.unknown),
    ("EXTEND c 600", :unknown),
    ("SYNC now", :args),
    ("WANT 30 1", :args),
    ("CHECK", :args),
    ("CHECK a b", :args),
    ("RELEASE", :args),
    ("HOLD ann 5 cy", :args),
    ("HOLD ann free cy hat", :amount),
    ("HOLD ann 5 {"c".repeat(101)} hat", :contact),
    ("HOLD ann 5 zoë hat", :contact),
    ("HOLD ann 5 c\u{1b}y hat", :contact),
    ("HOLD ann 5 c\u{7f}y hat", :contact),
    ("HOLD ann 5 cy Hat", :item),
    ("WANT lots 1 hat", :amount),
    ("WANT 30 0 hat", :enough),
    ("WANT 30 2 hat", :enough),
    ("WANT 30 all hat", :enough),
    ("WANT 30 1 a b c d e f g", :wishes),
    ("WANT 30 1 hat:", :label),
    ("WANT 30 1 :m", :label),
    ("WANT 30 1 hat:m:l", :label),
    ("WANT 30 1 hat:1,2,3,4,5,6,7,8,9,10,11", :sizes),
  ] {
    _ = parse_shopper(line) catch found {
      expect found == reason
      continue
    }

    panic("accepted: {line}")
  }
}

expect parse_shopper("HOLD ann 5 !{"~".repeat(99)} hat") is :hold(_)

test "no line makes a parser panic" (command: u8, words: List<Text>) {
  names = [
    "WANT 30 1", "WANT", "LIST a", "SOLD", "UNLIST", "DISCOUNTS", "SHIPPING", "HOLDTIME",
    "HOLD ann 5", "EXTEND c",
  ]
  line = "{names[command % 10]} {words.join(" ")}"
  _ = seller_rejection(line)
  _ = parse_shopper(line) catch _ { return }
}
