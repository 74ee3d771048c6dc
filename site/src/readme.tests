// The night that README.md gives as its example, step by step.
import test_tabs
import ./lead { card, come_back_after, copy_handover, end_shift, reasons, start_shift }

test "the README's example goes just as it's shown" with test_tabs {
  tab = start_shift()
  expect tab.is_visible("Ann answers next")

  tab.click("Ann picked up")
  expect tab.is_visible("Bo answers next")

  come_back_after(tab, 10m)
  tab.click("End call as Harrowing, Ann")
  expect card(tab, 0) == "Ann, Recovering, 20:00 until 22:30, Strain 47, 1 call"
  expect reasons(tab) == ["Harrowing call, 22:00"]

  tab.click("Start debrief, Ann")
  come_back_after(tab, 15m)
  tab.click("Finish debrief, Ann")
  expect tab.is_visible("None are owed.")

  come_back_after(tab, 5m)
  end_shift(tab)
  expect copy_handover(tab) == """
    Night Line handover: Mar 1, 22:00–22:30

    Nobody free (0 min): none

    Load:
    - Ann: 47, from 1 call (1 hard) in 10 min; 15 min in debriefs
    - Bo: 0, from 0 calls (0 hard) in 0 min; 0 min in debriefs
    - Cy: 0, from 0 calls (0 hard) in 0 min; 0 min in debriefs
    - Di: 0, from 0 calls (0 hard) in 0 min; 0 min in debriefs

    Debriefs owed: none
    """
}
