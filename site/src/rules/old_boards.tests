import ./board { Board }

// Each has asked for support, the last is in a debrief, and `absent` is owed one from before.
fn old_board(names: [Text], absent: Str) -> Text {
  team = seats.map(seat => {
    doing = if seat == 3 { `,"ongoing":{"activity":{"absent":"debrief"},"since":5}` } else { "" }
    `{"stet_version":2,"name":` + json.encode(names[seat]) + doing + "}"
  })

  owed = (names + [absent]).map(name => Debrief { name, reason: :asked, at: 1 })
  shift = `{"team":[` + team.join(",") + `],"started_at":0,"changed_at":5}`
  `{"shift":`
    + shift
    + `,"debriefs":{"owed":`
    + json.encode(owed)
    + `},"agenda":`
    + json.encode(owed[3..4])
    + "}"
}

test "names that now match get numbers that aren't taken, and keep their own debriefs" {
  long = "W".repeat(21)
  (names, expected): (List<Text>, List<Text>) = each(
    (["Ann", "Bo", "Cy", "Di"], ["Ann", "Bo", "Cy", "Di"]),
    (["Ali", "Alı", "ALİ", "Ali\u{200b}"], ["Ali", "Alı (3)", "ALİ (4)", "Ali\u{200b} (5)"]),
    (["Di", "Dı", "Di (2)", "Cy"], ["Di", "Dı (3)", "Di (2)", "Cy"]),
    (["Bo", "Cy", "{long} A", "{long}  A"], ["Bo", "Cy", "{long} A", "{long[..20]} (2)"]),
    (["\u{200b}", "Bo", "Cy", "\u{2060}"], ["\u{200b}", "Bo", "Cy", "\u{2060} (2)"]),
  )

  board = json.decode_saved<Board>(old_board(names, "Ali (2)"))
  expect board.shift?.team.map(it => it.name) == expected
  expect board.debriefs.owed.map(it => it.name) == expected + ["Ali (2)"]
  expect board.agenda.map(it => it.name) == expected[3..]
  expect json.try_decode<Board>(json.encode(board)) == board
}

test "a board with no shift keeps its debriefs" {
  board = json.decode_saved<Board>(`{"debriefs":{"owed":[{"name":"Di","reason":"asked","at":1}]}}`)
  expect board.debriefs.owed == [Debrief { name: "Di", reason: :asked, at: 1 }]
}
