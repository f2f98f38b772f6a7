const picture = `
      o
     / \
    o   S
   / #
  M   S
  `

test "the trail is numbered, and the griffin is at its end" {
  expect draw(Garden.from_picture(picture), [0, 1]) == `
                1
              /   \
           (G)     seed
          /   #
       mice    seed

    `
}

test "food that has been reached is still named" {
  expect draw(Garden.from_picture(picture), [0, 1, 3]).ends_with("\n  (MICE)   seed\n")
}
