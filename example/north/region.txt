@note Grit gets carried in all winter.
@add after "put out the wet-floor sign"
Sweep up any grit.
