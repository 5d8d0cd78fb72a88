test "the shelf shows the last five pieces, and remembers each purity's longest" {
  var shelf = Shelf()
  for to in [90, 10, 20, 30, 40, 50] {
    shelf.add(Kept { piece: Piece { from: 5, to }, purity: :fine, specks: 0, passes: 1 })
  }

  expect shelf.recent.map(kept => Int(kept.piece.to)) == [50, 40, 30, 20, 10]
  expect shelf.record(:fine) == 170 and shelf.record(:fair) is none
}
