test "the higher bidder pays the other, and the feather stays" {
  feather = each(Side.all)
  expect settle(Purses.even(feather), Bids { eagle: 7, lion: 3 })
    == Sale { winner: :eagle, purses: Purses { eagle: 13, feather } }
  expect settle(Purses.even(feather), Bids { eagle: 0, lion: 20 })
    == Sale { winner: :lion, purses: Purses { eagle: 40, feather } }
}

test "a tie goes to the feather's holder, who pays and hands it over" {
  expect settle(Purses.even(:lion), Bids { eagle: 4, lion: 4 })
    == Sale { winner: :lion, purses: Purses { eagle: 24, feather: :eagle } }
}

test "an empty purse can still win a tie at nothing" {
  expect settle(Purses { eagle: 0, feather: :eagle }, Bids { eagle: 0, lion: 0 })
    == Sale { winner: :eagle, purses: Purses { eagle: 0, feather: :lion } }
}
