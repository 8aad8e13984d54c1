// What a quoted phrase matches.
import server/scenarios { CommandResult }
import ./tool { check_building, depot_page, print_building, with_tool }

test "marks and quoted references find whole numbers" with scenarios {
  book = """
    ## Mixing
    1. Add .5 ml of bleach.
    2. Add 5 ml of bleach.
    3. Add 1\u{202f}500 ml of water.
    4. Use the No.7 pad.
    5. Repeat [step ".5 ml"].
    """
  depot = """
    @strike "5 ml of bleach"
    @replace "1 500 ml"
    Add 2 litres of water.
    @strike "7 pad"
    """
  with_tool(() => {
    expect print_building(book, depot) == depot_page("""
      1      MIXING                                                     master:1

      1.1    Add .5 ml of bleach.                                       master:2
      1.2    Add 2 litres of water.                                     building:3
      1.3    Repeat step 1.1.                                           master:6
      """)
  })
}

test "a phrase that's part of a number or a Korean word is listed as not in the master"
    with scenarios {
  book = """
    ## Mixing
    1. Add .5 ml of bleach.
    2. Add 1 500 ml of water.
    3. Add 1 1/2 cups of soda.
    4. Add 2·5 ml of soap.
    5. Add 1\u{2044}2 cup of salt.
    6. Add ２５ ml.
    7. 창문을 닫으세요.
    8. Pour 2\u{202f}000 ml away.
    """
  building = """
    @replace "5 ml of bleach"
    Add 10 ml of bleach.
    @strike "500 ml of water"
    @strike "1/2 cups"
    @strike "5 ml of soap"
    @strike "2 cup of salt"
    @strike "５ ml"
    @strike "문을 닫으세요"
    @strike "pour 2"
    """
  with_tool(() => {
    expect check_building(book, building) == CommandResult {
      exit_code: 1,
      stdout: """
        depot.txt:1: not applied, as its target isn't in the master: @replace "5 ml of bleach"
        depot.txt:3: not applied, as its target isn't in the master: @strike "500 ml of water"
        depot.txt:4: not applied, as its target isn't in the master: @strike "1/2 cups"
        depot.txt:5: not applied, as its target isn't in the master: @strike "5 ml of soap"
        depot.txt:6: not applied, as its target isn't in the master: @strike "2 cup of salt"
        depot.txt:7: not applied, as its target isn't in the master: @strike "５ ml"
        depot.txt:8: not applied, as its target isn't in the master: @strike "문을 닫으세요"
        depot.txt:9: not applied, as its target isn't in the master: @strike "pour 2"

        """,
    }
  })
}
