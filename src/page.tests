import ./helpers { copy_of }

test "steps are numbered by position, and each paragraph shows its source" {
  file = """
    # Book
    - Sign in.
    ## 7. Halls
    [locked] Never mix bleach with any other cleaner, even in a bucket that looks empty.
    5. Sweep.
    2. Mop.
    ## Café
    - Wipe.
    """
  expect lay_out(Site {}, copy_of(file)) == """
    master:   master.txt

           BOOK                                                       master:1

    0.1    Sign in.                                                   master:2

    1      HALLS                                                      master:3

           SAFETY: Never mix bleach with any other cleaner, even in   master:4
           a bucket that looks empty.

    1.1    Sweep.                                                     master:5
    1.2    Mop.                                                       master:6

    2      CAFÉ                                                       master:7

    2.1    Wipe.                                                      master:8

    """
}
