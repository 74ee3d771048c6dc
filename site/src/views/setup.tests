import test_tabs { css, role }
import ../lead { name_team, open_board }

with test_tabs

test "a shift needs four different names" {
  tab = open_board()
  expect tab.count(role(:alert)) == 0
  name_team(tab, ["Ann", "Bo", "  ", "Di"])
  expect tab.is_visible("Give all four counselors a name.")
  name_team(tab, ["Ann", "Bo", " ANN", "Di"])
  expect tab.is_visible("Two names are the same. Add an initial to tell them apart.")
  name_team(tab, ["Ann", "Bo", " Ann K ", "Di"])
  expect tab.texts(css(".counselor h2")) == ["Ann", "Bo", "Ann K", "Di"]
}
