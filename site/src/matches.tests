import ./fixed_rounds { holes_that_went }
import ./words

test "a match counts its own finished holes, and starts again after nine" {
  holes = holes_that_went("wwrlh wwww lr.")
  expect through(holes, 5) == Match { number: 1, won: 3, lost: 1, halved: 1, redeemed: 1 }
  expect through(holes, 9) == Match { number: 1, won: 7, lost: 1, halved: 1, redeemed: 1 }
  expect through(holes, 12) == Match { number: 2, won: 1, lost: 1, halved: 0, redeemed: 1 }
}

test "all nine holes are played, however far ahead someone is" {
  expect through(holes_that_went("wwww wwww ."), 9).outcome() is none
  expect through(holes_that_went("wwww wwww l"), 9).outcome() == some(:won)
}

test "a level match goes to a player who redeemed a miss in it" {
  (script, said) = each(
    ("hhhh hhhh h  rwww llll h", "You win match 2 by 4 to 4, with a miss redeemed."),
    ("hhhh hhhh h  hwww llll r", "You win match 2 by 4 to 4, with a miss redeemed."),
    ("hhhh hhhh r  wwww llll h", "Match 2 is halved, 4 to 4."),
    ("hhhh hhhh r  rrrr llll l", "The greenskeeper wins match 2 by 5 to 4."),
    ("hhhh hhhh h  rwww wlll h", "You win match 2 by 5 to 3."),
  )
  expect words.match_result(through(holes_that_went(script), 18)) == said
}
