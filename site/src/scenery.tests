import ./helpers { ana_and_ben }

test "houses line both sides of a street, and stand on no street or barrier" {
  sketch = ana_and_ben().parent
  built = houses(sketch)
  expect built.any(house => house.from.y == 379) and built.any(house => house.from.y == 421)
  for house in built {
    expect not sketch.streets.pieces.any(piece => piece.touches(house))
    expect not sketch.barriers[0].touches(house)
  }
}
