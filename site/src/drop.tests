import ./breeze { calm }

const middle = Point { x: 0, y: 0 }

// The water is 39 microns deep here.
const shallows = Point { x: 3900, y: 0 }

const fine = Speck { pigment: :azure, size: 10, at: middle }
const coarse = Speck { pigment: :indigo, size: 90, at: middle }

fn mixed_drop() -> Drop {
  var drop = Drop(Water.round(middle, 4000, 800))
  expect drop.take_in(fine)
  expect drop.take_in(coarse)
  drop
}

test "a fine speck rides into shallows that stop a coarse one" {
  var drop = mixed_drop(), stain = Stain()
  drop.dry(edit stain, calm, 0, [Move { to: shallows }, Move { to: shallows }])
  expect drop.specks == [Speck { ..fine, at: shallows }]
  expect stain.specks == [coarse]
}

test "a drop takes in a speck that it just covers, and none larger" {
  var drop = mixed_drop()
  expect drop.take_in(Speck { pigment: :gold, size: 39, at: shallows })
  expect not drop.take_in(Speck { pigment: :gold, size: 40, at: shallows })
  expect drop.specks.size == 3
}

test "a speck may sink in deep water" {
  var drop = mixed_drop(), stain = Stain()
  drop.dry(edit stain, calm, 0, [Move { to: middle, settles: true }, Move { to: middle }])
  expect stain.specks == [fine] and drop.specks == [coarse]
}

test "water that vanishes at once leaves all of its specks on the paper" {
  var drop = mixed_drop(), stain = Stain()
  drop.dry(edit stain, calm, 99_000_000_000, [Move { to: middle }, Move { to: middle }])
  expect drop.water.height == 0 and drop.specks.is_empty()
  expect stain.specks == [fine, coarse]
}
