import ./winners

test "three wins make a tour" {
  var tour = Tour.new(:awards)
  for ceremony in Ceremony.all {
    expect tour.current == ceremony and tour.bank(winners.win(ceremony))
  }

  expect tour.current is none and tour.total() == 32_413
}

test "a win is banked once, and only at its own ceremony" {
  var tour = Tour.new(:wedding)
  expect not tour.bank(winners.win(each(:awards, :funeral)))
  expect tour.bank(winners.win(:wedding)) and not tour.bank(winners.win(:wedding))
  expect tour.current == :funeral and tour.total() == 10_679
}

test "cracking everyone isn't a win until the giggle has survived" {
  var tour = Tour.new(:wedding)
  first_fifty_seconds = winners.script(:wedding).filter(((beat, _)) => beat <= 500)
  lost = winners.watch(:wedding, first_fifty_seconds, game => { expect not tour.bank(game) })

  expect lost.hall.straight_faces().is_empty() and tour == Tour.new(:wedding)
}
