// Where the cables go, and what a user is told if they can't fit.
import server/scenarios
import ./main { expect_chart, expect_mistake, ward }

test "only the cables with no plug line are rearranged" with scenarios {
  text = """
    bank A sockets=13
    strip S contacts=4
    strip T contacts=6
    strip U contacts=3
    plug U/1 bank=A socket=7
    """
  chart = """
    Bank  Sockets  Channels  Cable  Contacts  Notes
    A     1..6     1..6      T/1    T1..6
    A     7..9     7..9      U/1    U1..3
    A     10..13   10..13    S/1    S1..4

    """
  expect_chart(text, chart)
}

// Both have free stretches of 16 and 8 sockets. `fitting.Order` says why their charts must differ.
test "cables are rearranged one way if every socket is free, and another if not" with scenarios {
  strips = "strip S contacts=4\nstrip T contacts=4\nstrip U contacts=10\n"
  all_free = """
    Bank  Sockets  Channels  Cable    Contacts  Notes
    A     1..4     1..4      S/1      S1..4
    A     5..14    5..14     U/1      U1..10
    A     15..16   15..16    (empty)

    B     1..4     17..20    T/1      T1..4
    B     5..8     21..24    (empty)

    """
  one_dead = """
    Bank  Sockets  Channels  Cable    Contacts  Notes
    A     1..10    1..10     U/1      U1..10
    A     11..16   11..16    (empty)

    B     1..4     17..20    S/1      S1..4
    B     5..8     21..24    T/1      T1..4
    B     9        25        (dead)

    """
  expect_chart("bank A sockets=16\nbank B sockets=8\n{strips}", all_free)
  expect_chart("bank A sockets=16\nbank B sockets=9\n{strips}dead B 9\n", one_dead)
}

test "a refusal says which of three things keeps the cables from fitting" with scenarios {
  (text, message) = each(
    ("{ward}\nstrip T contacts=7", "the cables need 17 sockets, but the banks have only 16"),
    (
      "bank A sockets=8\nbank B sockets=7\nstrip S contacts=11 cables=2,9",
      "cable S/2 has 9 pins, but no bank has more than 8 sockets",
    ),
    (
      "bank A sockets=8\nbank B sockets=8\nstrip S contacts=15 cables=5",
      "the cables need 15 of the 16 sockets, but can't all fit unless one is split between banks",
    ),
  )

  expect_mistake(text, "in: {message}")
}

test "a refusal counts only the free sockets, and the cables with no plug line" with scenarios {
  start =
    "bank A sockets=10\nstrip S contacts=2\nplug S/1 bank=A socket=5\n{each("", "unplugged S/1")}"
  (sizes, message) = each(
    (
      "contacts=9 cables=3",
      "the cables with no plug line need 9 sockets, but the banks have only 8 free",
    ),
    ("contacts=5", "cable T/1 has 5 pins, but no bank has more than 4 free sockets in a row"),
    (
      "contacts=8 cables=3,3,2",
      "the cables with no plug line need 8 of the 8 free sockets, but can't all fit unless one is split",
    ),
  )

  expect_mistake("{start}\nstrip T {sizes}", "in: {message}")
}

test "a cable with no plug line is refused rather than put in a dead socket" with scenarios {
  (sockets, message) = each(
    ("5", "cable S/1 has 5 pins, but no bank has more than 4 free sockets in a row"),
    ("1..9", "the cables with no plug line need 5 sockets, but the banks have only 0 free"),
  )

  expect_mistake("bank A sockets=9\nstrip S contacts=5\ndead A {sockets}\n", "in: {message}")
}
