fn guess(bag: Bag, owner: Owner) -> Guess { Guess { bag, owner } }

test "a bag that arrives is two points, and a right guess is one" {
  everyone = [
    Secrets {
      bags: [:anchor, :books, :boots],
      guesses: [guess(:cake, :player(1)), guess(:camera, :player(2)), guess(:tent, :hitchhiker)],
    },
    Secrets {
      bags: [:cake, :camera, :clock],
      guesses: [guess(:anchor, :player(0)), guess(:tent, :player(0))],
    },
    Secrets { bags: [:drum, :fern, :games], guesses: [guess(:anchor, :hitchhiker)] },
  ]

  all = scores(everyone, [:anchor, :cake, :camera, :tent])
  expect all.map(score => (score.bags_saved, score.right_guesses)) == [(2, 2), (1, 1), (3, 0)]
  expect all.map(score => score.points()) == [6, 3, 6]
  expect all.map(score => place(score, all)) == [1, 3, 1]
}

test "nothing is earned by naming yourself, a bag that didn't fall, or one bag twice" {
  tent = guess(:tent, :hitchhiker)
  cheat = Secrets {
    bags: [:anchor],
    guesses: [guess(:anchor, :player(0)), guess(:drum, :hitchhiker), tent, tent],
  }

  expect scores([cheat], [:anchor, :tent])[0].points() == 1
}

test "players who are all level all win, even with no points" {
  all = scores(
    [Secrets { bags: [:anchor], guesses: [] }, Secrets { bags: [:tent], guesses: [] }],
    [:tent, :anchor],
  )
  expect all.map(score => (score.points(), place(score, all))) == [(0, 1), (0, 1)]
}
