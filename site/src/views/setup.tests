import test_tabs { css, role }
import ../lead { name_team, open_board }

with test_tabs

test "a shift needs four different names" {
  tab = open_board()
  expect tab.count(role(:alert)) == 0
  name_team(tab, ["Ann", "Bo", "  ", "Di"])
  expect tab.is_visible("Give all four counselors a name.")
  name_team(tab, ["Ann", "Bo", " ANN", "Di"])
  expect tab.is_visible("Two names are the same. Add an initial to tell them apart.")
  name_team(tab, ["Ann", "Bo", " Ann K ", "Di"])
  expect tab.texts(css(".counselor h2")) == ["Ann", "Bo", "Ann K", "Di"]
}

const lookalikes: List<Text> = ["Mary  Jo", "Mary\u{a0}Jo", "AYDIN", "Di\u{200b}"]
const taken = "Two names are the same. Add an initial to tell them apart."

test "neither form takes a name that only looks like another, or has nothing visible" {
  tab = open_board()
  for name in lookalikes {
    name_team(tab, ["Mary Jo", "Aydın", name, "Di"])
    expect tab.texts(role(:alert)) == [taken]
  }

  name_team(tab, ["Mary Jo", "Aydın", "\u{200b}", "Di"])
  expect tab.texts(role(:alert)) == ["Give all four counselors a name."]

  name_team(tab, ["Mary Jo", "Aydın", "Cy", "Di"])
  lead.choose(tab, "Cy", "Correct the name")
  for name in lookalikes + ["\u{200b}"] {
    tab.type("Name", name)
    tab.click("Save")
    expect tab.texts(css("dialog [role=alert]"))
      == [if lookalikes.has(name) { taken } else { "A name can’t be empty." }]
  }

  tab.type("Name", "MaryJo")
  tab.click("Save")
  expect tab.texts(css(".counselor h2")) == ["Mary Jo", "Aydın", "MaryJo", "Di"]
}
