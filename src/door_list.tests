import ./samples { household_of }

test "confirmed households are listed by name, with every guest seated or waiting" {
  var plan = Banquet.new()
  plan.add_household(household_of("Wong", "10 2 2c -v"))
  plan.add_household(household_of("aziz", "3h 3vh", side: :groom))
  plan.add_household(
    household_of("Lee", "-", reply: each(household.Reply.awaited, household.Reply.declined))
  )

  plan.add_household(household_of("陈家", "- -"))
  expect text(plan) == """
    DOOR LIST
    8 confirmed: 5 seated, 3 waiting

         Household  Side   Guests  Table                       Notes
    [ ]  aziz       Groom       2  3                           1 halal, 1 halal vegetarian
    [ ]  Wong       Bride       4  2 (2), 10 (1), WAITING (1)  1 child, 1 vegetarian
    [ ]  陈家       Bride       2  WAITING

    """
}
