test "a brush thins the patch that it takes from, and sows the next one" {
  var brush = Brush.clean(), source = Life {}, target = Life {}
  source.set(:blue, 900)
  brush.sweep(edit source, 100)
  brush.sweep(edit target, 100)
  expect brush.passengers() == [Kind.blue]
  expect source.amounts == [0, 0, 0, 450, 0, 0]
  expect target.amounts == [0, 0, 0, 300, 0, 0]
}

test "only a few mites come off the bristles" {
  var brush = Brush.clean(), source = Life {}, target = Life {}
  source.set(:mites, 600)
  brush.sweep(edit source, 100)
  brush.sweep(edit target, 100)
  expect source.of(:mites) == 300 and target.of(:mites) == 50
}
