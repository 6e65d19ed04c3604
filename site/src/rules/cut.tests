import ./samples { at, diamond }

test "a chart gives the cloth, the patches and the buttons, each in its place" {
  cut = Cut.from_chart(2, 4, "^voooLLvU\n  oOoRR U")
  expect cut.cloth.keys() == [at(2, 4), at(2, 5), at(2, 11)]
  expect cut.patches == [diamond(2, 9, :left), diamond(2, 12, :upright), diamond(3, 9, :right)]
  expect cut.buttons == [Button { below: at(3, 7) }]
}

test "a button takes up the hexagon that its chart shows" {
  cut = Cut.from_chart(0, 0, "ooo\noOo")
  expect Set.of(cut.extent())
    == Set.of([at(0, 0), at(0, 1), at(0, 2), at(1, 0), at(1, 1), at(1, 2)])
}
