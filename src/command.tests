expect parse("play") == :request(:play(:eagle, :orchard, :gentle))
expect parse("Play fierce LION  patio") == :request(:play(:lion, :patio, :fierce))
expect parse("host maze lion") == :request(:host(:lion, :maze))
expect parse(each("host fierce", "join", "join me")) is none
expect parse(each("play lion eagle", "play desert", "bid", "bid five", "walk up", "xl")) is none
expect parse(each("bid 7", "7")) == :request(:act(:bid(7)))
expect parse(each("-", "-x", "-1.5", "--1", "-99999999999999999999x")) is none

expect parse(each("pounce left", "pl"))
  == :request(:act(:steer(Move { gait: :pounce, way: :left })))

expect parse("retry") == :request(:retry(none, none))
expect parse(each("retry 3 fierce", "Retry FIERCE 3")) == :request(:retry(3, :fierce))
expect parse(each("retry -", "retry 1.5", "retry 99999999999999999999x", "retry maze")) is none

expect parse(each("give 5", " GIVE  5")) == :request(:give(5))
expect parse(each("give -", "give 1.5", "give 99999999999999999999x", "give left")) is none

expect parse([0xff, 0xfe]) is none

test "every move can be typed as it's offered" {
  for move in all_moves { expect parse(move.words()) == :request(:act(:steer(move))) }
}

test "no line makes the parser panic" (line: List<u8>) { _ = parse(line) }
