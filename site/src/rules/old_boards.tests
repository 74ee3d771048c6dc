import test_tabs { css }
import ../lead { doing, open_board, owed }
import ../other_tab { save_elsewhere }
import ./board { Board }

// Each has asked for support, the last is in a debrief, and `absent` is owed one from before.
fn old_board(names: [Text], absent: Str) -> Text {
  team = seats.map(seat => {
    doing = if seat == 3 { `,"ongoing":{"activity":{"absent":"debrief"},"since":5}` } else { "" }
    `{"stet_version":2,"name":` + json.encode(names[seat]) + doing + "}"
  })

  owed = (names + [absent]).map(name => Debrief { name, reason: :asked, at: 1 })
  shift = `{"team":[` + team.join(",") + `],"started_at":0,"changed_at":5}`
  `{"shift":`
    + shift
    + `,"debriefs":{"owed":`
    + json.encode(owed)
    + `},"agenda":`
    + json.encode(owed[3..4])
    + "}"
}

test "names that now match get numbers that aren't taken, and keep their own debriefs" {
  long = "W".repeat(21)
  (names, expected): (List<Text>, List<Text>) = each(
    (["Ann", "Bo", "Cy", "Di"], ["Ann", "Bo", "Cy", "Di"]),
    (["Ali", "Alı", "ALİ", "Ali\u{200b}"], ["Ali", "Alı (3)", "ALİ (4)", "Ali\u{200b} (5)"]),
    (["Di", "Dı", "Di (2)", "Cy"], ["Di", "Dı (3)", "Di (2)", "Cy"]),
    (["Bo", "Cy", "{long} A", "{long}  A"], ["Bo", "Cy", "{long} A", "{long[..20]} (2)"]),
    (["\u{200b}", "Bo", "Cy", "\u{2060}"], ["\u{200b}", "Bo", "Cy", "\u{2060} (2)"]),
  )

  board = json.decode_saved<Board>(old_board(names, "Ali (2)"))
  expect board.shift?.team.map(it => it.name) == expected
  expect board.debriefs.owed.map(it => it.name) == expected + ["Ali (2)"]
  expect board.agenda.map(it => it.name) == expected[3..]
  expect json.try_decode<Board>(json.encode(board)) == board
}

test "a board with no shift keeps its debriefs" {
  board = json.decode_saved<Board>(`{"debriefs":{"owed":[{"name":"Di","reason":"asked","at":1}]}}`)
  expect board.debriefs.owed == [Debrief { name: "Di", reason: :asked, at: 1 }]
}

// The rest are boards just as older pages saved them, each named for what its page couldn't do yet.
// All four are read as a `BoardV1`. Only the first has `CounselorV1`s, which had no grants.

// Saved at 22:15. Ann's heavy call ended at 22:10, and she was given ten more minutes of recovery
// by hand.
const before_grants: Text = `{"shift":{"team":[`
  + `{"name":"Ann","spells":[{"kind":{"call":"heavy"},"period":{"from":1803956400,"to":1803957000}}],`
  + `"recoveries":[{"from":1803957000,"to":1803957600},{"from":1803957600,"to":1803958200}]},`
  + `{"name":"Bo","spells":[],"recoveries":[]},`
  + `{"name":"Cy","spells":[{"kind":{"call":"harrowing"},"period":{"from":1803956400,"to":1803957000}}],`
  + `"recoveries":[{"from":1803957000,"to":1803958200}]},`
  + `{"name":"Di","ongoing":{"activity":{"absent":"away"},"since":1803957300},"spells":[],"recoveries":[]}],`
  + `"started_at":1803956400,"changed_at":1803957300,"is_over":false},`
  + `"debriefs":{"owed":[{"name":"Bo","reason":"asked","at":1803956400}],`
  + `"done":[{"debrief":{"name":"Cy","reason":"harrowing_call","at":1803956400},"at":1803957300}]}}`

test "a board from before grants opens with its shift and its debriefs, and can be followed on"
    with test_tabs {
  tab = open_board(at: "2027-03-02T03:15:00Z")
  save_elsewhere(tab, before_grants)
  tab.reload()
  expect doing(tab) == ["Recovering", "Free", "Recovering", "Away"]
  expect owed(tab) == ["Bo"] and tab.is_visible("1 done")
  lead.change_shift(tab, lead.team)
  expect doing(tab) == ["Recovering", "Free", "Recovering", "Away"]
  expect tab.texts(css(".points")) == ["Strain 27", "Strain 0", "Strain 46", "Strain 0"]
  expect tab.is_visible("None are due. The next is due at 00:30.")
}

test "a call from before grants has its own recovery, but not what was given by hand"
    with test_tabs {
  tab = open_board(at: "2027-03-02T03:40:00Z")
  save_elsewhere(tab, before_grants)
  (from, names) = each(("22:12", "Bo"), ("22:22", "Bo, Ann"))
  tab.click("Log")
  tab.click("Correct: Heavy call, Ann, 22:00")
  lead.save_times(tab, from, "22:25")
  tab.click("Board")
  expect owed(tab).join(", ") == names
}

// Saved at 22:10. Ann's harrowing call has just ended, she and Bo have asked for support, and Di is
// on a break.
const before_debriefs_were_held: Text = `{"shift":{"team":[`
  + `{"stet_version":2,"name":"Ann",`
  + `"spells":[{"kind":{"call":"harrowing"},"period":{"from":1803956400,"to":1803957000}}],`
  + `"recoveries":[{"from":1803957000,"to":1803958200}],`
  + `"grants":[{"period":{"from":1803957000,"to":1803958200},`
  + `"call":{"kind":{"call":"harrowing"},"period":{"from":1803956400,"to":1803957000}}}],"earlier_calls":[]},`
  + `{"stet_version":2,"name":"Bo","spells":[],"recoveries":[],"grants":[],"earlier_calls":[]},`
  + `{"stet_version":2,"name":"Cy","spells":[],"recoveries":[],"grants":[],"earlier_calls":[]},`
  + `{"stet_version":2,"name":"Di","ongoing":{"activity":{"absent":"on_break"},"since":1803957000},`
  + `"spells":[],"recoveries":[],"grants":[],"earlier_calls":[]}],`
  + `"started_at":1803956400,"changed_at":1803957000,"is_over":false},`
  + `"debriefs":{"owed":[{"name":"Bo","reason":"asked","at":1803956400},`
  + `{"name":"Ann","reason":"harrowing_call","at":1803956400},{"name":"Ann","reason":"asked","at":1803957000}],`
  + `"done":[{"debrief":{"name":"Cy","reason":"asked","at":1803956400},"at":1803957000}]}}`

test "a board from before it held debriefs opens with its shift and what's owed" with test_tabs {
  tab = open_board(at: "2027-03-02T03:15:00Z")
  save_elsewhere(tab, before_debriefs_were_held)
  tab.reload()
  expect doing(tab) == ["Recovering", "Free", "Free", "On a break"]
  expect owed(tab) == ["Bo", "Ann", "Ann"] and tab.is_visible("1 done")
}

// Saved at 22:05. Ann asked for support in the last shift, stayed on as "ann", and has just begun
// her debrief.
const before_names_were_corrected: Text = `{"shift":{"team":[`
  + `{"stet_version":2,"name":"ann","ongoing":{"activity":{"absent":"debrief"},"since":1803956700},`
  + `"spells":[],"recoveries":[],"grants":[],"earlier_calls":[],"working_since":1803956400},`
  + `{"stet_version":2,"name":"Bo","spells":[],"recoveries":[],"grants":[],"earlier_calls":[],"working_since":1803956400},`
  + `{"stet_version":2,"name":"Cy","spells":[],"recoveries":[],"grants":[],"earlier_calls":[],"working_since":1803956400},`
  + `{"stet_version":2,"name":"Di","spells":[],"recoveries":[],"grants":[],"earlier_calls":[],"working_since":1803956400}],`
  + `"started_at":1803956700,"changed_at":1803956700,"is_over":false},`
  + `"debriefs":{"owed":[{"name":"Ann","reason":"asked","at":1803956400}],"done":[]},`
  + `"agenda":[{"name":"Ann","reason":"asked","at":1803956400}]}`

test "a board from before names could be corrected opens, and its names can be" with test_tabs {
  tab = open_board(at: "2027-03-02T03:15:00Z")
  save_elsewhere(tab, before_names_were_corrected)
  tab.reload()
  lead.rename(tab, "ann", "Anna")
  expect doing(tab) == ["In a debrief", "Free", "Free", "Free"] and owed(tab) == ["Ann"]
  tab.click("Finish debrief, Anna")
  expect tab.is_visible("None are owed.")
}

// Saved at 22:02, while two spaces still made another name. Each Mary Jo has asked for support.
const before_spaces_were_ignored: Text = `{"shift":{"team":[`
  + `{"stet_version":2,"name":"Mary Jo","spells":[],"recoveries":[],"grants":[],"earlier_calls":[]},`
  + `{"stet_version":2,"name":"Mary  Jo","spells":[],"recoveries":[],"grants":[],"earlier_calls":[]},`
  + `{"stet_version":2,"name":"Cy","spells":[],"recoveries":[],"grants":[],"earlier_calls":[]},`
  + `{"stet_version":2,"name":"Di","spells":[],"recoveries":[],"grants":[],"earlier_calls":[]}],`
  + `"started_at":1803956400,"changed_at":1803956520,"is_over":false},`
  + `"debriefs":{"owed":[{"name":"Mary Jo","reason":"asked","at":1803956460},`
  + `{"name":"Mary  Jo","reason":"asked","at":1803956520}],"done":[]},"agenda":[]}`

test "a board with two names that now match opens, and each keeps their own debrief"
    with test_tabs {
  tab = open_board(at: "2027-03-02T03:15:00Z")
  save_elsewhere(tab, before_spaces_were_ignored)
  tab.reload()
  expect tab.texts(css(".counselor h2")) == ["Mary Jo", "Mary Jo (2)", "Cy", "Di"]
  expect tab.texts(css(".owed strong, .owed small"))
    == ["Mary Jo", "Asked for support, 22:01", "Mary Jo (2)", "Asked for support, 22:02"]
  lead.rename(tab, "Mary Jo (2)", "Jo")
  tab.reload()
  expect owed(tab) == ["Mary Jo", "Jo"]
}
